// Evens out the recordings' level and size, so that an alignment can't pass them off as timing.

import ./extent { Extent, is_constant }
import ./options { ChannelOptions }
import ./recording { Recording, max_mean }
import ./track { Track }

// How far rounding may have moved a sample, as a share of the recording's largest magnitude. It
// leaves room for the caller's own arithmetic.
const rounding_share = 1e-13

// No more than this share of a range is put down to rounding, so that a recording which is nearly
// flat keeps its own shape.
const max_blur = 1e-6

// What's done to one channel before it's aligned.
pub type Evening =
  | off
  // It's on, but every recording that was averaged is flat there.
  | all_flat
  | toward(Target)

// Returns one for each channel. Where it's on, the target reaches from the mean of the recordings'
// lowest samples to the mean of their highest, leaving out the flat ones.
pub fn evenings_for(recordings: [Recording], channels: [ChannelOptions]) -> List<Evening> {
  claim result.size == recordings[0].channels.size and are_on_as_asked(result, channels)

  List.filled_by(recordings[0].channels.size, channel => {
    if channel >= channels.size or not channels[channel].even_out { return Evening.off }
    if Target(recordings, channel) is some(target) { :toward(target) } else { :all_flat }
  })
}

pub spec fn are_on_as_asked(evenings: [Evening], channels: [ChannelOptions]) -> Bool {
  every channel, evening in evenings {
    (evening is not :off) == (channel < channels.size and channels[channel].even_out)
  }
}

// Returns the recording to align.
pub fn evened(recording: Recording, evenings: [Evening]) -> Recording {
  claim keeps_unevened(result, recording, evenings)

  Recording {
    name: recording.name,
    channels: List.filled_by(recording.channels.size, channel => {
      samples = recording.channels[channel]
      if evenings[channel] is :toward(target) { target.applied_to(samples) } else { samples }
    }),
    landmarks: recording.landmarks,
  }
}

// Whether the landmarks and the length are as recorded, and so are the samples wherever they're
// flat or there's no target.
pub spec fn keeps_unevened(aligned: Recording, recording: Recording, evenings: [Evening]) -> Bool {
  aligned.landmarks == recording.landmarks
    and aligned.channels.size == recording.channels.size <= evenings.size
    and every channel, samples in recording.channels {
      aligned.channels[channel].size == samples.size
        and if is_constant(samples) or evenings[channel] is not :toward(_) {
          identical(aligned.channels[channel], samples)
        }
    }
}

// The same for all that are averaged, in terms of the caller's setting.
pub spec fn changes_only_evened(
  aligned: [Recording],
  recordings: [Recording],
  channels: [ChannelOptions],
) -> Bool {
  aligned.size == recordings.size and every at, recording in recordings {
    aligned[at].landmarks == recording.landmarks
      and aligned[at].channels.size == recording.channels.size
      and every channel, samples in recording.channels {
        is_on = channel < channels.size and channels[channel].even_out
        aligned[at].channels[channel].size == samples.size
          and if is_constant(samples) or not is_on {
            identical(aligned[at].channels[channel], samples)
          }
      }
  }
}

// Returns one of the tracks, if they're all alike and have a channel that was too flat to even out.
// With no such channel, tracks that are alike have the same alignment anyway.
pub fn pattern_of(tracks: [Track], evenings: [Evening]) -> Track? {
  first = tracks[0]
  for channel, evening in evenings {
    if is_left_flat(first.series.channels[channel], evening) {
      return if tracks.all(track => is_alike(track, first, evenings)) { first } else { none }
    }
  }

  none
}

// Whether two evened tracks differ in nothing but the levels of channels that were too flat to even
// out. Those levels add to the cost of every pair, and so can tip an alignment, but they say
// nothing about time.
pub fn is_alike(track: Track, pattern: Track, evenings: [Evening]) -> Bool {
  if track.series.length != pattern.series.length or track.anchors != pattern.anchors {
    return false
  }

  for channel, evening in evenings {
    (own, other) = (track.series.channels[channel], pattern.series.channels[channel])
    both_left_flat = is_left_flat(own, evening) and is_left_flat(other, evening)
    if not (both_left_flat or own == other) { return false }
  }

  true
}

fn is_left_flat(samples: [F64], evening: Evening) -> Bool {
  evening is not :off and Extent(samples).is_flat()
}

// The extent that one channel's recordings are given, and the shape of the most precise of them.
//
// Samples that ought to come out equal would differ by rounding. That's enough to settle a tie in
// two alignments differently, or to hide that a peak is shared. So they take that one's values.
pub type Target { extent: Extent, shares: List<F64>, sorted_shares: List<F64>, blur: F64 }

pub Target is Equal

pub data SavedTarget { extent: Extent, shares: List<F64>, blur: F64 }

pub Target is StandIn {
  fn stand_in(self) -> SavedTarget {
    SavedTarget { extent: @extent, shares: @shares, blur: @blur }
  }

  rejection = "must have an extent and a blur that are in range, and shares that run from 0 to 1"

  fn from_stand_in(take saved: SavedTarget) -> Target? {
    SavedTarget { extent, shares, blur } = take saved
    is_in_range = -max_mean <= extent.low <= extent.high <= max_mean and 0.0 <= blur <= max_blur
    is_whole = shares.has(0.0) and shares.has(1.0) and shares.all(share => 0.0 <= share <= 1.0)
    if not (is_in_range and is_whole) { return none }
    Target { extent, sorted_shares: shares.sorted(), shares, blur }
  }
}

// Returns none if all are flat.
fn Target.new(recordings: [Recording], channel: Size) -> Target? {
  rows = recordings.map(recording => recording.channels[channel])
  counted = rows.filter(samples => not Extent(samples).is_flat())
  extents = counted.map(samples => Extent(samples))
  precise = try extents.find_min_by(extent => blur(extent))
  shares = extents[precise].shares_of(counted[precise])
  count = F64(extents.size)
  Target {
    extent: Extent {
      low: extents.sum(extent => extent.low) / count,
      high: extents.sum(extent => extent.high) / count,
    },
    sorted_shares: shares.sorted(),
    shares,
    blur: blur(extents[precise]),
  }
}

fn Target.applied_to(self, samples: [F64]) -> List<F64> {
  claim result.size == samples.size
  claim if is_constant(samples) { identical(result, samples) }

  own = Extent(samples)
  if own.is_flat() { return copy samples }

  // A recording that's judged may be more precise than any that was averaged.
  (shares, tolerance) = (own.shares_of(samples), max(blur(own), @blur))
  if @has_shape(shares, tolerance) { return @shares.map(share => @extent.at(share)) }
  shares.map(share => @extent.at(@snapped(share, tolerance)))
}

fn Target.has_shape(self, shares: [F64], tolerance: F64) -> Bool {
  if shares.size != @shares.size { return false }
  for at, share in shares {
    if not share.is_near(@shares[at], tolerance) { return false }
  }

  true
}

// Returns the nearest of the target's shares if that's within the tolerance, or else the same one.
fn Target.snapped(self, share: F64, tolerance: F64) -> F64 {
  // Shares run from 0 to 1, so there's always one that's as high.
  next = @sorted_shares.partition_point(known => known < share)
  above = @sorted_shares[next]
  below = @sorted_shares.get(next - 1) else above
  nearest = if share - below < above - share { below } else { above }
  if share.is_near(nearest, tolerance) { nearest } else { share }
}

// How far rounding may have moved a sample, as a share of the range.
fn blur(extent: Extent) -> F64 {
  min(rounding_share * (max(extent.low.abs(), extent.high.abs()) / extent.range()), max_blur)
}

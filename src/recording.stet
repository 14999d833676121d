// What the caller supplies, and the checks on it.

import ./problem { Flaw, Problem }

// Values and weights up to this size can be squared, multiplied and added up without overflow.
pub const max_magnitude = 1e90

// A mean of such values may round to a little more, and this size is still safe.
pub const max_mean = 2e90

// A moment that the caller has identified. Landmarks correspond if they have the same name.
pub data Landmark { name: Text, sample: Int }

// One repetition, sampled at even intervals.
pub data Recording {
  // Identifies the recording in results and failures.
  name: Text,
  // One list of samples for each channel, all of the same length.
  channels: List<List<F64>>,
  // These may be listed in any order, since their samples say which comes first.
  landmarks: List<Landmark> = [],
}

internal fn Recording.length(self) -> Size { @channels[0].size }

// Fails unless the recordings can be averaged together.
pub fn check_all(recordings: [Recording]) fails Problem {
  claim succeeds == are_usable(recordings)
  claim if fails problem { is_fault_of(problem, recordings) }

  first = recordings.first() else fail :no_recordings
  var names = Set<Text>()
  for at, recording in recordings {
    invariant every name: Text {
      names.has(name) == any earlier in recordings[..at] { earlier.name == name }
    }

    if names.has(recording.name) { fail :bad_recording(recording.name, :repeated_name) }
    names.add(recording.name)

    if recording.flaw(first.channels.size) is some(flaw) {
      fail :bad_recording(recording.name, flaw)
    }
  }
}

internal fn Recording.flaw(self, channel_count: Size) -> Flaw? {
  claim (result is none) == @is_usable(channel_count)
  claim if result is some(flaw) { @has_flaw(flaw, channel_count) }

  first = @channels.first() else return :no_channels
  if @channels.size != channel_count { return :channel_count(@channels.size, channel_count) }
  if @channels.any(samples => samples.size != first.size) { return :uneven_channels }

  // A single sample has no duration, so there would be nothing to measure its timing against.
  if first.size < 2 { return :too_short }

  for channel, samples in @channels {
    if samples.find_where(value => not (value.abs() <= max_magnitude)) is some(sample) {
      return :bad_value(channel, sample)
    }
  }

  var names = Set<Text>()
  for at, landmark in @landmarks {
    invariant every name: Text {
      names.has(name) == any earlier in 0..at { @landmarks[earlier].name == name }
    }

    if not 0 <= landmark.sample < first.size { return :landmark_outside(landmark.name) }
    if names.has(landmark.name) { return :repeated_landmark(landmark.name) }
    names.add(landmark.name)
  }

  none
}

// The rest is what the claims mean by good input, and by a true complaint about bad input.

pub spec fn are_usable(recordings: [Recording]) -> Bool {
  recordings.size > 0 and every at, recording in recordings {
    recording.is_usable(recordings[0].channels.size)
      and every earlier in 0..at { recordings[earlier].name != recording.name }
  }
}

pub spec fn Recording.is_usable(self, channel_count: Int) -> Bool {
  @channels.size == channel_count
    and channel_count > 0
    and (every samples in @channels {
      samples.size == @channels[0].size
        and samples.size >= 2
        and every value in samples { -1e90 <= value <= 1e90 }
    })
    and (every landmark in @landmarks { 0 <= landmark.sample < @channels[0].size })
    and @marks_each_once()
}

pub spec fn Recording.marks_each_once(self) -> Bool {
  every at, landmark in @landmarks {
    every earlier in 0..at { @landmarks[earlier].name != landmark.name }
  }
}

// Whether the problem is that there are no recordings, or names one that has the flaw.
pub spec fn is_fault_of(problem: Problem, recordings: [Recording]) -> Bool {
  match problem {
    :no_recordings => recordings.size == 0
    :bad_recording(name, flaw) => any at, recording in recordings {
      recording.name == name
        and if flaw is :repeated_name {
          any earlier in 0..at { recordings[earlier].name == name }
        } else {
          recording.has_flaw(flaw, recordings[0].channels.size)
        }
    }
    else => false
  }
}

internal spec fn Recording.has_flaw(self, flaw: Flaw, channel_count: Int) -> Bool {
  match flaw {
    // These depend on other recordings, or on a norm.
    :repeated_name | :channels_unlike_kept(_, _) | :channels_unlike_norm(_, _) => false
    :unknown_landmark(_) | :reversed_landmarks(_, _) => false
    :no_channels => @channels.size == 0
    :channel_count(found, expected) => {
      found == @channels.size and expected == channel_count and found != expected
    }
    :uneven_channels => any samples in @channels { samples.size != @channels[0].size }
    :too_short => any samples in @channels { samples.size < 2 }
    :bad_value(channel, sample) => {
      channel < @channels.size
        and sample < @channels[channel].size
        and not -1e90 <= @channels[channel][sample] <= 1e90
    }
    :landmark_outside(name) => any landmark in @landmarks {
      landmark.name == name and @channels.size > 0 and not 0 <= landmark.sample < @channels[0].size
    }
    :repeated_landmark(name) => any at, landmark in @landmarks {
      landmark.name == name and any earlier in 0..at { @landmarks[earlier].name == name }
    }
  }
}

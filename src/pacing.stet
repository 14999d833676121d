// Decides where a series' samples go when it's resampled, so that no peak falls between two steps.
//
// The rounds can't restore a peak that resampling has flattened. They match its flanks with its
// top, and settle there.

import ./noise { Noise }
import ./path { Pair }
import ./peaks { CommonHeights, Peak }
import ./series { Series, value_at }

// Resampling blends what's within this many steps.
const blended_steps = 2

// The most steps that a sample is moved from its time, to make room for others.
const max_push = 5.0

// The reach within which peaks give way is doubled up to this many times the series' length. Marked
// peaks give way once it's past the length, which is at twice that at most. It's then doubled once
// more, for the last try.
const max_reach_in_lengths = 4

// How far down from their tops the peaks are pinned. The first that has room is used.
type Hold = feet | flanks | tops

pub data Pacing {
  // When each sample comes in the curve, from 0 to 1.
  times: List<F64>,
  // The samples that get a step of their own, unchanged: the peaks' tops and their narrow flanks.
  pins: List<Pair>,
  // The peaks, at their steps.
  peaks: List<Peak>,
}

// Takes the times that the samples should have, and changes them just enough to pin the peaks. The
// marks are where the series has its landmarks. Any known peaks are kept along with those found.
pub fn Pacing.new(
  series: Series,
  times: [F64],
  steps: Size,
  marks: Set<Int>,
  common: [CommonHeights],
  noises: [Noise],
  known: [Peak] = [],
) -> Pacing {
  claim result.times.size == times.size and result.pins_peaks(steps)

  places = times.map(time => time * F64(steps - 1))
  var reach = (blended_steps * series.length).ceil_div(steps)
  var kept = peaks.find(series, marks, common, noises, reach) + known
  max_reach = max_reach_in_lengths * series.length
  while reach <= max_reach {
    decreases 2 * max_reach - reach  // The last doubling takes it past the limit.

    for hold in Hold.all {
      wanted = if hold == :tops {
        Map<Int, F64>()
      } else {
        flanks(kept, series, places, marks, noises, hold)
      }

      if pinned(kept, wanted, times, steps) is some(pacing) { return pacing }
    }

    // Even the tops have no room. Those with a higher one within reach give way, marked ones last.
    kept.retain(peak => {
      (marks.has(peak.at) and reach <= series.length) or peak.is_highest(series, reach)
    })

    reach *= 2
  }

  Pacing { times: copy times, pins: [], peaks: [] }
}

// Puts the pinned samples into what was resampled from the source.
pub fn Pacing.restore(self, source: Series, take resampled: List<List<F64>>) -> Series {
  claim result.channels.size == (old resampled).size and result.length == (old resampled)[0].size
  claim if steps_rise(@pins) { @is_restored(source.channels, result.channels) }

  for channel, samples in source.channels {
    for pin in @pins { resampled[channel][pin.step] = samples[pin.sample] }
  }

  Series(resampled)
}

// Whether each pinned sample has a step to itself, in order, and each peak is at one of them.
pub spec fn Pacing.pins_peaks(self, steps: Int) -> Bool {
  samples_rise(@pins)
    and steps_rise(@pins)
    and (every pin in @pins { pin.step < steps })
    and every peak in @peaks {
      any pin in @pins { pin.step == peak.at }
    }
}

// Whether the curve has each pinned sample of the source unchanged, in every channel.
pub spec fn Pacing.is_restored(self, source: [List<F64>], curve: [List<F64>]) -> Bool {
  every channel in 0..source.size {
    every pin in @pins {
      identical(value_at(curve, channel, pin.step), value_at(source, channel, pin.sample))
    }
  }
}

// The place, in steps, for each sample of a narrow flank. Each is at least a step further from the
// top than the last, so that the flanks spread out and the top keeps its time.
fn flanks(
  kept: [Peak],
  series: Series,
  places: [F64],
  marks: Set<Int>,
  noises: [Noise],
  hold: Hold,
) -> Map<Int, F64> {
  var found = Map<Int, F64>()
  for peak in kept {
    // What leads away from an end is the flank of the next peak.
    if peak.at == 0 or peak.at == series.length - 1 { continue }

    for direction in [-1, 1] {
      width = peak.narrow_flank(series, noises, direction)
      for distance in 1..=width {
        sample = peak.at + direction * distance
        apart = max((places[sample] - places[peak.at]).abs(), F64(distance))
        place = places[peak.at] + F64(direction) * apart

        // The curve's end can serve as a foot, unless a landmark has to come between them.
        is_needed = 0.5 < place < places[places.size - 1] - 0.5
          or marks.any(mark => direction * (mark - sample) >= 0)
        if distance < width or (hold == :feet and is_needed) { found[sample] = place }
      }
    }
  }

  found
}

// Pins the tops, and any other samples that want a place. Returns none if there's no room.
fn pinned(kept: [Peak], take wanted: Map<Int, F64>, times: [F64], steps: Size) -> Pacing? {
  claim if result is some(pacing) { pacing.times.size == times.size and pacing.pins_peaks(steps) }
  claim if result is some(pacing) {
    pacing.peaks.size == kept.size and every at, peak in pacing.peaks {
      peak == Peak { ..kept[at], at: peak.at }
        and pacing.pins.has(Pair { sample: kept[at].at, step: peak.at })
    }
  }

  for peak in kept { wanted[peak.at] = times[peak.at] * F64(steps - 1) }
  held = wanted.keys().sorted()
  prove every peak in kept { held.has(peak.at) }
  prove every later in 0..held.size {
    every at in 0..later { held[at] < held[later] }
  }

  wanted[0] = 0.0
  wanted[times.size - 1] = F64(steps - 1)
  stops = try separated(wanted, steps)
  step_of = Map.of(stops, stop => (Int(stop.sample), stop.step))
  prove every stop in stops { step_of.get(stop.sample) == stop.step }
  prove every sample in held {
    any stop in stops { stop.sample == sample }
  }

  prove every one in stops {
    every other in stops {
      if one.sample < other.sample { one.step < other.step }
    }
  }

  Pacing {
    times: through(stops, times, steps),
    pins: held.map(sample => Pair { sample, step: step_of[sample] }),
    peaks: kept.map(peak => Peak { ..peak, at: step_of[peak.at] }),
  }
}

// Gives each sample its own step, in order, near the place that it wants. A crowd spreads out
// equally to both sides. Returns none if there are too few steps, or one would be pushed too far.
fn separated(wanted: Map<Int, F64>, steps: Size) -> List<Pair>? {
  claim if result is some(pairs) {
    steps_rise(pairs) and every pair in pairs { pair.step < steps }
  }

  claim if result is some(pairs) {
    samples_rise(pairs) and every sample, _ in wanted {
      any pair in pairs { pair.sample == sample }
    }
  }

  samples = wanted.keys().sorted()
  spare = try Size.of(steps - samples.size)

  // The free steps before each sample, if a crowd spread only to later steps, or only to earlier.
  var late = List.filled_by(samples.size, at => wanted[samples[at]] - F64(at)), early = copy late
  for at in 1..samples.size { late[at] = max(late[at], late[at - 1]) }
  for at in reverse 1..samples.size { early[at - 1] = min(early[at - 1], early[at]) }

  var pairs = List<Pair>(), free = 0
  for at, sample in samples {
    invariant pairs.size == at and every done, pair in pairs { pair.sample == samples[done] }
    invariant 0 <= free <= spare
      and steps_rise(pairs)
      and every pair in pairs { pair.step < at + free }

    // A crowd at an end can only spread inward.
    free = ((early[at] + late[at]) / 2.0).round().to_int_clamped(free, spare)
    step = at + free
    if (F64(step) - wanted[sample]).abs() > max_push { return none }
    pairs.push(Pair { sample, step })
  }

  pairs
}

// Moves each stop's sample to the time of its step, and those between in proportion.
fn through(stops: [Pair], times: [F64], steps: Size) -> List<F64> {
  proved require stops.size > 0 and stops[0].sample == 0 and samples_rise(stops)
  proved require stops[stops.size - 1].sample >= times.size - 1 >= 0
  claim result.size == times.size

  var moved: List<F64> = [0.0]
  for at in 1..stops.size {
    invariant moved.size == stops[at - 1].sample + 1 <= times.size

    (from, to) = (stops[at - 1], stops[at])
    (start, end) = (F64(from.step) / F64(steps - 1), F64(to.step) / F64(steps - 1))
    span = times[to.sample] - times[from.sample]
    for sample in from.sample + 1..to.sample {
      share = if span > 0.0 { (times[sample] - times[from.sample]) / span } else { 0.5 }
      moved.push(min(start + share * (end - start), end))  // Rounding mustn't undo the order.
    }

    moved.push(end)
  }

  moved
}

spec fn samples_rise(pairs: [Pair]) -> Bool {
  every later in 0..pairs.size {
    every at in 0..later { pairs[at].sample < pairs[later].sample }
  }
}

spec fn steps_rise(pairs: [Pair]) -> Bool {
  every later in 0..pairs.size {
    every at in 0..later { pairs[at].step < pairs[later].step }
  }
}

// Gives a series another number of steps.

import ./fit { Fit, averaged }
import ./routes { Warping }
import ./series { Series }
import ./track { Track }

// A ramp that's no longer than this does a peak no harm.
const max_ramp_steps = 2.0

// A step is taken for a rest if it has over this many times the samples of its neighbor. Uneven
// pacing alone can match one step with two samples of a recording, and the next with one.
const rest_factor = 2

// Changes a track's length, at an even pace between one anchor and the next. Each step gets the
// mean of the samples that fall on it.
pub fn stretched(track: Track, steps: Size) -> Series {
  // An alignment already knows how to pace evenly through anchors, and takes that path if it has no
  // costs to lower and no room to shift. So the curve is there only to give the length.
  blank = Series(List.filled(track.series.channels.size, List.filled(steps, 0.0)))
  even_pacing = Warping { weights: [], max_shift: 0 }
  averaged([track], Fit([track], blank, even_pacing), :per_sample)
}

// Interpolates between values whose times rise from 0 to 1. Repeating the nearest value instead
// would leave kinks, which the rounds don't smooth out. But a long ramp beside a peak draws its
// samples away from its top. So a curve with peaks also gives how many samples each step has, and a
// long gap is then filled with the rest that's next to it, or else with the nearest value.
pub fn at_even_times(
  values: [F64],
  times: [F64],
  steps: Size,
  sample_counts: List<Int>?,
) -> List<F64> {
  claim result.size == max(steps, 2)

  var even: List<F64> = [values[0]], next = 1
  for step in 1..steps - 1 {
    time = F64(step) / F64(steps - 1)
    while times[next] < time { next += 1 }
    gap = times[next] - times[next - 1]
    share = (times[next] - time) / gap
    if gap * F64(steps - 1) > max_ramp_steps and sample_counts is some(counts) {
      nearest = if share > 0.5 { next - 1 } else { next }
      even.push(values[resting_step(counts, next) else nearest])
    } else {
      even.push(values[next] + share * (values[next - 1] - values[next]))
    }
  }

  even.push(values[values.size - 1])
  even
}

// How many samples are matched with each step, in all of the recordings together.
pub fn samples_by_step(fit: Fit) -> List<Int> {
  var counts = List.filled(fit.curve.length, 0)
  for path in fit.paths {
    for pair in path { counts[pair.step] += 1 }
  }

  counts
}

// Of a step and the one before, returns the one where the recordings spend far longer.
fn resting_step(counts: [Int], step: Size) -> Int? {
  if counts[step] > rest_factor * counts[step - 1] { return step }
  if counts[step - 1] > rest_factor * counts[step] { step - 1 } else { none }
}

// The step that's nearest to a time from 0 to 1.
pub fn step_at(time: F64, steps: Size) -> Size {
  (time * F64(steps - 1)).round().to_int(0, steps - 1) else panic("a time is from 0 to 1")
}

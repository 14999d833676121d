// Checks the alignments of drawn recordings, both averaged and judged.

import random
import typicalshape { Options, Pair }
import ./generators { average_and_judge, random_input }

test "every alignment runs forward, covers everything and joins its landmarks" (seed: u32) {
  var rng = random.new(seed)
  var (recordings, options) = random_input(edit rng)
  shape = average_and_judge(edit rng, edit recordings, options)
  for at, recording in recordings {
    pairs = shape.reports[at].alignment
    var samples = pairs.map(pair => pair.sample), steps = pairs.map(pair => pair.step)
    samples.dedup()
    steps.dedup()
    expect samples == List.filled_by(recording.channels[0].size, sample => Size(sample))
    expect steps == List.filled_by(shape.curve[0].size, step => Size(step))
    expect recording.landmarks.all(landmark => {
      pairs.has(Pair { sample: landmark.sample, step: shape.landmarks[landmark.name] })
    })
  }

  expect shape.landmarks.values().is_sorted()
}

test "no sample is moved more than max_shift from even pacing between its landmarks" (seed: u32) {
  var rng = random.new(seed)
  var (recordings, options) = random_input(edit rng)
  shift = rng.below(4)
  shape = average_and_judge(edit rng, edit recordings, Options { ..options, max_shift: shift })
  for at, recording in recordings {
    var stops = recording.landmarks.map(it => (it.sample, Int(shape.landmarks[it.name])))
    stops += [(0, 0), (recording.channels[0].size - 1, shape.times.size - 1)]
    stops.sort()
    for Pair { sample, step } in shape.reports[at].alignment {
      next = stops.partition_point(stop => stop < (sample, step))
      if stops[next] == (sample, step) { continue }

      // Even pacing may fall between whole samples and steps, so the nearest are always allowed.
      (from, to) = (stops[next - 1], stops[next])
      (samples, steps) = (to.0 - from.0, to.1 - from.1)
      drift = ((step - from.1) * samples - (sample - from.0) * steps).abs()
      expect drift <= shift * samples or 2 * drift <= max(samples, steps)
    }
  }
}

// Draws recordings that pass through the same phases, of which some recordings skip a few.

import random
import typicalshape { Landmark, Options, Recording, average }

// Goes from each level to the next, with a landmark between each two phases. A phase that doesn't
// change the level is a rest, which may be skipped.
fn in_phases(edit rng: random.Rng, name: Str, levels: [F64], noise: F64) -> Recording {
  var samples: List<F64> = [levels[0]], landmarks = List<Landmark>()
  for phase in 1..levels.size {
    (from, to) = (levels[phase - 1], levels[phase])
    length = if from == to and rng.chance(0.25) { 0 } else { 20 + rng.below(20) }
    for at in 1..=length { samples.push(from + (to - from) * F64(at) / F64(length)) }
    if phase + 1 < levels.size {
      landmarks.push(Landmark { name: "{phase}", sample: samples.size - 1 })
    }
  }

  Recording { name, channels: [samples.map(value => value + noise * rng.normal())], landmarks }
}

test "a landmark that all mark is at its typical time, whoever skips a rest" (seed: u32) {
  var rng = random.new(seed)
  var levels: List<F64> = [0.0]
  for move in 0..=2 {
    if rng.chance(0.7) { levels.push(levels[levels.size - 1]) }
    if move < 2 { levels.push(1.0 - F64(move)) }
  }

  noise = [0.0, 0.005][rng.below(2)]
  recordings =
    List.filled_by(3 + 2 * rng.below(3), at => in_phases(edit rng, "{at}", levels, noise))
  shape = average(recordings, Options { steps: [none, 41, 200][rng.below(3)] })
  last_step = F64(shape.times.size - 1)
  for at, landmark in recordings[0].landmarks {
    times = recordings.map(it => F64(it.landmarks[at].sample) / F64(it.channels[0].size - 1))
    typical = times.sorted()[times.size / 2]

    // A top may be moved by up to 5 steps, to make room for its flanks.
    expect F64(shape.landmarks[landmark.name]).is_near(typical * last_step, 5.5)
  }
}

// Has no two values alike, so that rounding has no ties to settle. Its landmarks often share a
// sample or are at an end.
fn with_tied_landmarks(edit rng: random.Rng, name: Str) -> Recording {
  length = 20 + rng.below(21)
  samples = List.filled_by(5, _ => [0, length / 2, length - 1, rng.below(length)][rng.below(4)])
  in_order = samples.sorted()
  var landmarks = List.filled_by(5, at => Landmark { name: "{at}", sample: in_order[at] })
  landmarks.retain(_ => rng.chance(0.6))
  Recording { name, channels: [List.filled_by(length, _ => rng.float())], landmarks }
}

test "the order of the recordings and of their landmarks doesn't move a landmark" (seed: u32) {
  var rng = random.new(each(2248917280, seed))
  recordings = List.filled_by(2 + rng.below(5), at => with_tied_landmarks(edit rng, "{at}"))
  turned = recordings.reversed().map(it => Recording { ..it, landmarks: it.landmarks.reversed() })
  expect average(recordings).landmarks == average(turned).landmarks
}

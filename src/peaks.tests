import random

// Where the first of the recordings has peaks to keep.
fn kept(recordings: [List<F64>], marks: Set<Int> = Set()) -> List<Size> {
  unnamed = recordings.map(samples => Recording { name: "", channels: [samples] })
  find(Series([recordings[0]]), marks, [CommonHeights(unnamed, 0)], noise.measure(unnamed), 2)
    .map(peak => peak.at)
}

test "noise has no peaks, but a spike that stands out from it is one" {
  var rng = random.new(1)
  var noisy = List.filled_by(3, _ => List.filled_by(500, _ => rng.normal()))
  expect kept(noisy).is_empty()

  noisy[0][123] = 20.0
  expect kept(noisy) == [123]
}

test "a top that's lost in the noise is kept if every recording has it" {
  var rng = random.new(1)
  var noisy = List.filled_by(3, _ => List.filled_by(500, _ => rng.normal()))
  for at, top in [100, 200, 300] {
    for offset, value in [0.1, 0.2, 0.1] { noisy[at][top - 1 + offset] = value }
  }

  expect kept(noisy) == [100]
}

test "rounded noise has a peak only where it's marked" {
  flicker = [30, 32].map(length => List.filled_by(length, at => F64(at % 2)))
  expect kept(flicker).is_empty()
  expect kept(flicker, Set.of([11])) == [11]
}

test "a flat top is kept at its landmark, or else in its middle" {
  samples: List<F64> = [0.0, 0.0, 7.0, 7.0, 7.0, 0.0, 0.0]
  expect kept([samples]) == [0, 3, 6]
  expect kept([samples], Set.of([4])) == [0, 4, 6]
}

test "a short recording is taken to have no noise" {
  zigzags = [1.0, 2.0].map(
    scale => [1.0, 9.0, 2.0, 3.0, 2.5, 3.5, 2.0, 7.0, 1.0].map(value => scale * value)
  )
  expect kept(zigzags).has(1) and kept(zigzags).has(7)
}

test "tops of 0 and -0 have the same height" {
  var noisy = [1, 2].map(seed => {
    var rng = random.new(seed)
    List.filled_by(500, _ => rng.normal())
  })

  for offset, value in [-0.1, 0.0, -0.1] { noisy[0][99 + offset] = value }
  for offset, value in [-0.1, -0.0, -0.1] { noisy[1][199 + offset] = value }
  expect kept([noisy[0], noisy[1]]) == [100]
}

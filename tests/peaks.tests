// A peak or a dip that the recordings share keeps its height.

import typicalshape { Landmark, Options, Recording, Shape, Votes, average }
import ./helpers { bump, highest, marked, single }

fn one_sample_apart(sign: F64 = 1.0) -> List<Recording> {
  [
    single("a", [0.0, 5.0, 10.0, 5.0, 0.0, 0.0, 0.0, 0.0].map(value => sign * value)),
    single("b", [0.0, 0.0, 5.0, 10.0, 5.0, 0.0, 0.0, 0.0].map(value => sign * value)),
  ]
}

// All 0, but for 2 6 10 6 2.
fn spike(length: Size, top: Int) -> List<F64> {
  List.filled_by(length, at => max(10.0 - 4.0 * F64((at - top).abs()), 0.0))
}

fn highest_step(shape: Shape) -> Int {
  shape.curve[0].find_max_by(value => value) else panic("a curve has steps")
}

test "a peak whose typical time is between two steps keeps its height" {
  shape = average(one_sample_apart(), Options { votes: each(Votes.all) })
  top = highest_step(shape)
  expect shape.curve[0].size == 8 and shape.curve[0][top] == 10.0
  expect 2 <= top <= 3 and shape.band.spread[0][top] == 0.0
}

test "so does a dip" {
  expect average(one_sample_apart(-1.0)).curve[0].min() == -10.0
}

test "so does a peak in longer recordings" {
  shape = average([single("a", spike(101, 36)), single("b", spike(101, 39))])
  expect highest(shape.curve[0]) == 10.0 and 37 <= highest_step(shape) <= 38
}

test "a marked top is at its landmark's step, whatever the recordings are called" {
  (first, second) = each(("a", "b"), ("b", "a"))
  shape = average([
    marked(first, [0.0, 0.0, 5.0, 10.0, 5.0, 0.0, 0.0, 0.0], [("top", 3)]),
    marked(second, [0.0, 5.0, 10.0, 5.0, 0.0, 0.0, 0.0, 0.0], [("top", 2)]),
  ])

  expect shape.curve[0][shape.landmarks["top"]] == 10.0
}

test "a marked top keeps its height in recordings of different lengths" {
  shape = average([
    marked("a", [0.0, 4.0, 10.0, 4.0, 0.0, 0.0], [("top", 2)]),
    marked("b", [0.0, 0.0, 0.0, 4.0, 10.0, 4.0, 0.0], [("top", 4)]),
    marked("c", [0.0, 0.0, 4.0, 10.0, 4.0, 0.0, 0.0, 0.0, 0.0], [("top", 3)]),
  ])

  expect shape.curve[0].size == 7 and shape.curve[0][shape.landmarks["top"]] == 10.0
}

test "a peak keeps its height in fewer steps than there are samples" {
  is_marked = each(true, false)
  recordings = [("a", 36), ("b", 40), ("c", 41)].map(((name, top)) => {
    samples = spike(120, top)
    if is_marked { marked(name, samples, [("top", top)]) } else { single(name, samples) }
  })

  shape = average(recordings, Options { steps: 101 })
  expect highest(shape.curve[0]) == 10.0 and 33 <= highest_step(shape) <= 35
  if is_marked { expect shape.landmarks["top"] == highest_step(shape) }
}

test "with no shift allowed, the curve is the point-by-point mean" {
  shape = average(one_sample_apart(), Options { max_shift: 0 })
  expect shape.curve == [[0.0, 2.5, 7.5, 7.5, 2.5, 0.0, 0.0, 0.0]]
}

test "a narrow peak keeps all of its samples, so the recordings agree at every step" {
  recordings = [single("a", spike(120, 36)), single("b", spike(90, 45))]
  shape = average(recordings, Options { steps: each(7, 12, 30, 101) })
  top = highest_step(shape)
  expect shape.curve[0][top - 2..=top + 2] == [2.0, 6.0, 10.0, 6.0, 2.0]
  expect highest(shape.band.spread[0]) < 1e-9
}

test "a wide peak keeps its height in few steps, and isn't made wider" {
  samples = bump(401, 0.5)
  curve = average([single("a", samples), single("b", samples)], Options { steps: 51 }).curve[0]
  expect curve[25] == 1.0
  for step, value in bump(51, 0.5) { expect curve[step].is_near(value, 0.1) }
}

test "a small peak keeps its height and its typical time beside a huge dip" {
  recordings = [40, 50, 81].map(top => {
    var samples = spike(101, top)
    samples[3] = -5000.0
    single("{top}", samples)
  })

  curve = average(recordings).curve[0]
  expect curve[3] == -5000.0 and curve[50] == 10.0
}

test "with too few steps for every peak, the highest still keeps its height and its time" {
  ripple = List.filled_by(201, at => F64(at % 2))
  samples = List.filled_by(201, at => max(ripple[at], spike(201, 120)[at]))
  curve = average([single("a", samples), single("b", samples)], Options { steps: 21 }).curve[0]
  expect curve[12] == 10.0
}

test "a shift that reaches from each peak to the typical time is enough" {
  recordings = [single("a", spike(101, 40)), single("b", spike(101, 60))]
  expect average(recordings, Options { max_shift: 10 }).curve[0][50] == 10.0
}

test "that shift is enough for peaks that differ a little, too" {
  recordings = [single("a", spike(101, 40)), single("b", spike(101, 60).map(value => value + 0.25))]
  expect average(recordings, Options { max_shift: 10 }).curve[0][50] == 10.125
}

// Has these features, with rests of these lengths before, between and after them.
fn laid_out(name: Str, features: [List<F64>], rests: [Size]) -> Recording {
  var samples = List.filled(rests[0], 0.0)
  for at, feature in features { samples += feature + List.filled(rests[at + 1], 0.0) }
  single(name, samples)
}

// Marks the first sample of each of these heights, and names the landmark after it.
fn with_tops(recording: Recording, heights: [F64]) -> Recording {
  landmarks = heights.map(height => Landmark {
    name: "{height}",
    sample: recording.channels[0].find(height) else panic("no sample has that height"),
  })

  Recording { ..recording, landmarks }
}

test "a marked peak keeps its height beside a taller one, with no step for the rest between" {
  features: List<List<F64>> = [
    [38.0, 50.0, 47.0, 44.0, 41.0, 38.5, 38.5, 37.5, 31.0, 29.0, 21.5, 18.5, 15.5, 11.0],
    [9.8, 10.0, 9.6, 9.1, 9.0, 8.6, 7.7, 6.4, 3.7, 1.3, 0.8],
  ]

  recordings = [laid_out("a", features, [5, 200, 200]), laid_out("b", features, [200, 1, 20])]
  shape = average(recordings.map(it => with_tops(it, [50.0, 10.0])), Options { steps: 32 })
  expect shape.landmarks.values().map(step => shape.curve[0][step]) == [50.0, 10.0]
}

test "a shared peak isn't raised by the flank of a taller one" {
  features: List<List<F64>> = [
    [10.0],
    [2.0, 7.5, 22.0, 25.0, 25.5, 28.0, 33.0, 40.0, 45.0, 50.0, 10.5],
  ]
  recordings = [laid_out("a", features, [200, 1, 100]), laid_out("b", features, [5, 20, 200])]
  shape = average(recordings.map(it => with_tops(it, [50.0, 10.0])), Options { steps: 19 })
  expect shape.landmarks.values().map(step => shape.curve[0][step]) == [10.0, 50.0]
}

test "unmarked peaks that crowd toward the end keep their heights in few steps" {
  features: List<List<F64>> = [
    [6.0, 10.0],
    [12.0, 20.0, 16.0, 6.0],
    [-50.0, -45.0, -30.0, -25.0, -5.0],
  ]
  recordings = [laid_out("a", features, [40, 2, 5, 1]), laid_out("b", features, [40, 40, 40, 5])]
  curve = average(recordings, Options { steps: 20 }).curve[0]
  expect curve.has(10.0) and curve.has(20.0) and curve.has(-50.0)
}

// Unmarked, the dip is matched with its neighbors and comes out at -19. README.md gives this limit.
test "marking the tops keeps their heights where the rests between them have no steps" {
  features: List<List<F64>> = [[50.0], [-15.0, -50.0], [2.0, 4.0, 20.0, 16.0, 4.0]]
  recordings = [laid_out("a", features, [2, 1, 1, 40]), laid_out("b", features, [40, 2, 1, 1])]
  shape = average(recordings.map(it => with_tops(it, [50.0, -50.0, 20.0])), Options { steps: 17 })
  expect shape.landmarks.values().map(step => shape.curve[0][step]) == [50.0, -50.0, 20.0]
}

test "a peak that can't be lined up isn't given a height that one recording alone has there" {
  recordings = [single("a", spike(101, 20)), single("b", spike(101, 80))]
  expect highest(average(recordings, Options { max_shift: 2 }).curve[0]) <= 5.0
}

test "with too few steps for every peak, a marked one outlasts higher ones" {
  var samples = List.filled_by(201, at => F64(at % 2) * (5.0 + 0.01 * F64(at)))
  samples[101] = 3.0
  shape =
    average(["a", "b"].map(name => marked(name, samples, [("low", 101)])), Options { steps: 21 })
  expect shape.curve[0][shape.landmarks["low"]] == 3.0
}

test "crowded peaks give way, and aren't moved over 5 steps from their time" {
  // All of the twenty peaks come between steps 48 and 52.
  var samples = List.filled(1001, 0.0)
  for number in 0..20 { samples[481 + 2 * number] = 10.0 + F64(number) }
  curve = average([single("a", samples), single("b", samples)], Options { steps: 101 }).curve[0]
  expect highest(curve) == 29.0
  expect curve[..43].all(value => value == 0.0) and curve[58..].all(value => value == 0.0)
}

test "two nearby peaks whose heights are swapped are averaged" {
  (a_count, b_count, first, second, cost) =
    each((1, 1, 15.0, 15.0, 100.0), (6, 4, 14.0, 16.0, 480.0))
  marks: List<(Str, Int)> = if each(false, true) { [("p", 1), ("q", 4)] } else { [] }
  shape = average(
    List.filled_by(a_count, at => marked("a{at}", [0.0, 10.0, 0.0, 0.0, 20.0, 0.0], marks))
      + List.filled_by(b_count, at => marked("b{at}", [0.0, 20.0, 0.0, 0.0, 10.0, 0.0], marks))
  )

  expect shape.curve == [[0.0, first, 0.0, 0.0, second, 0.0]] and shape.costs.last() == cost
}

import random
import typicalshape { ChannelOptions, Options, Recording, average }
import ./generators { random_recording }
import ./helpers { bump, highest, single }

fn shifted_bumps() -> List<Recording> {
  [single("a", bump(50, 0.3)), single("b", bump(60, 0.5)), single("c", bump(80, 0.7))]
}

test "a peak keeps its height when its timing varies" {
  curve = average(shifted_bumps()).curve[0]
  expect highest(curve).is_near(1.0, 0.02)

  // There's one peak, with low ground around.
  expect curve.chunks_by(value => value > 0.1).size == 3
}

test "any number of recordings keep their shared peak, wherever they have it" (seed: u32) {
  var rng = random.new(seed)
  recordings = List.filled_by(2 + rng.below(5), at => {
    single("{at}", bump(50 + rng.below(30), 0.25 + 0.5 * rng.float()))
  })

  curve = average(recordings).curve[0]
  expect 0.95 < highest(curve) <= 1.0 and curve.chunks_by(value => value > 0.5).size == 3
}

test "with no shift allowed, the peak is smeared as in a point-by-point mean" {
  expect highest(average(shifted_bumps(), Options { max_shift: 0 }).curve[0]) < 0.35
}

test "copies of one recording average to exactly that recording" {
  samples: List<F64> = [0.1, 0.1, 0.1, 0.7, -3.3, 0.2, 0.2]
  shape = average(List.filled_by(each(1, 3, 11), at => single("{at}", samples)))
  expect shape.curve == [samples]
  expect shape.costs == [0.0, 0.0] and shape.ending == :settled
}

test "copies of any recording average to it, and none of them is reported" (seed: u32) {
  var rng = random.new(seed)
  original = random_recording(edit rng, "", 2, 0.1)
  shape = average(List.filled_by(1 + rng.below(4), at => Recording { ..original, name: "{at}" }))
  expect shape.curve == original.channels
  expect original.landmarks.all(landmark => shape.landmarks[landmark.name] == landmark.sample)
  expect shape.reports.all(report => report.slips.is_empty() and report.excursions.is_empty())
}

test "the curve is the mean of what's matched with each step" {
  shape = average([single("a", [0.0, 10.0, 20.0]), single("b", [2.0, 12.0, 24.0])])
  expect shape.curve == [[1.0, 11.0, 22.0]]
  expect shape.reports.map(report => (report.name, report.cost)) == [("a", 6.0), ("b", 6.0)]
}

test "a recording that lingers has one vote, unless each sample is given one" {
  recordings = [single("a", [0.0, 10.0, 0.0]), single("b", [0.0, 14.0, 14.0, 14.0, 0.0])]
  expect average(recordings, Options { steps: 3 }).curve == [[0.0, 12.0, 0.0]]
  expect average(recordings, Options { steps: 3, votes: :per_sample }).curve == [[0.0, 13.0, 0.0]]
}

test "one tall recording doesn't pull the peak up into a spike" {
  recordings =
    List.filled_by(10, at => single("{at}", bump(100, 0.5, if at == 0 { 1.5 } else { 1.0 })))
  expect highest(average(recordings).curve[0]) < 1.06
  expect highest(average(recordings, Options { votes: :per_sample }).curve[0]) > 1.15
}

test "the curve has the median length unless another is asked for" {
  expect average(shifted_bumps()).curve[0].size == 60
  steps = each(2, 25, 200)
  expect average(shifted_bumps(), Options { steps }).curve[0].size == steps
}

test "the channels share one alignment, which their weights decide" {
  recordings = [
    Recording { name: "a", channels: [bump(60, 0.3), bump(60, 0.7)] },
    Recording { name: "b", channels: [bump(60, 0.7), bump(60, 0.3)] },
  ]

  leader = each(0, 1)
  channels =
    List.filled_by(2, at => ChannelOptions { weight: if at == leader { 1.0 } else { 0.0 } })
  curve = average(recordings, Options { channels }).curve
  expect highest(curve[leader]) > 0.95 and highest(curve[1 - leader]) < 0.55
}

test "the peak comes at the typical time, even if no recording has it there" {
  recordings = [0.3, 0.32, 0.68, 0.7].map(center => single("{center}", bump(101, center)))
  shape = average(recordings)
  expect shape.curve[0].find_max_by(value => value) == 50
  for step, value in bump(101, 0.5) {
    expect shape.curve[0][step].is_near(value, 0.05)
    expect shape.times[step].is_near(F64(step) / 100.0, 0.015)  // A step is 0.01.
  }
}

test "the order of the recordings doesn't matter" {
  forward = average(shifted_bumps()).curve[0]
  backward = average(shifted_bumps().reversed()).curve[0]
  for step, value in forward { expect backward[step].is_near(value, 1e-12) }
}

test "the order doesn't matter among many recordings of one length" {
  var rng = random.new(1)
  recordings = List.filled_by(20, at => {
    single("{at}", bump(60, 0.3 + 0.4 * rng.float()).map(value => value + 0.05 * rng.normal()))
  })

  backward = average(recordings.reversed()).curve[0]
  for step, value in average(recordings).curve[0] { expect backward[step].is_near(value, 1e-12) }
}

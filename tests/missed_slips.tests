// Noise and rounding don't hide a recording that's really early or late.

import random
import typicalshape { Landmark, Options, Recording, average }
import ./generators { random_steps }
import ./helpers { are_near, bell, marked, single }
import ./sensors {
  Sensor, lateness, noisy_movement, noisy_with_one_late, only_first_is_late, tall_peak,
  with_feature,
}

test "a late landmark shows, though its peak is lost in the noise" {
  var rng = random.new(each(1..=5))
  shape = average(List.filled_by(10, number => {
    top = if number == 0 { 40 } else { 25 }
    recording = Sensor { noise: 10.0 }.read(edit rng, "{number}", F64(top))
    Recording { ..recording, landmarks: [Landmark { name: "top", sample: top }] }
  }))

  expect shape.reports[0].offsets[shape.landmarks["top"]].is_near(0.152, 0.001)
  expect shape.reports[0].slips.any(slip => slip.direction == :late)
}

test "a late peak shows with no landmark, if it's well above the noise" {
  var rng = random.new(each(1..=5))
  sensor = Sensor { noise: 3.0 }
  reports = average(sensor.read_ten(edit rng)[1..] + [sensor.read(edit rng, "late", 40.0)]).reports
  expect reports[9].offsets[25].is_near(0.15, 0.03)
  expect reports[9].slips.any(slip => slip.direction == :late)
}

test "neither a slow ramp nor a small peak is taken for a rest" {
  expect only_first_is_late(noisy_with_one_late(time => time))
  expect only_first_is_late(
    noisy_with_one_late(time => bell(time, 0.05, 0.04) + 0.15 * bell(time, 0.5, 0.04))
  )
}

// A ripple can look like noise, in about 1 draw of 500 with two recordings.
test "a delay is seldom missed in small features that are well above the noise" {
  var rng = random.new(1), wrong = 0
  for _ in 0..100 {
    is_ripple = rng.chance(0.5)
    recordings = noisy_movement(edit rng, 0.15, time => {
      small = if is_ripple {
        0.5 * (1800.0 * time).to_radians().sin()
      } else {
        bell(time, 0.5, 0.04)
      }

      bell(time, 0.08, 0.04) + 0.2 * small
    })

    reports = average(recordings, Options { steps: random_steps(edit rng, 100, 150) }).reports
    middle = reports[0].offsets.size / 2
    behind = reports[0].offsets[middle] - reports[1].offsets[middle]
    if not behind.is_near(0.15, 0.05) { wrong += 1 }
  }

  expect wrong <= 1
}

test "a flicker is timed if it's marked, and so is a larger feature in its place" {
  is_marked = each(true, false)
  recordings = [("a", 10), ("b", 18), ("c", 27)].map(((name, at)) => {
    if is_marked {
      return marked(name, with_feature(tall_peak, [1.0], at), [("tick", at)])
    }

    single(name, with_feature(tall_peak, [10.0, 20.0, 10.0], at))
  })

  expect are_near(lateness(recordings), [-0.276, 0.0, 0.310], 0.001)
}

test "a lone sample that's all the movement there is isn't a flicker" {
  recordings = [5, 15, 25].map(at => single("{at}", with_feature([], [10.0], at)))
  expect are_near(lateness(recordings), [-0.345, 0.0, 0.345], 0.001)
}

test "spikes that every recording has aren't taken for flicker, if none is tiny" (seed: u32) {
  var rng = random.new(seed)
  heights = List.filled_by(1 + rng.below(6), _ => [10.0, -10.0, 20.0, 50.0][rng.below(4)])
  (late, unit) = (rng.below(heights.size), [1.0, 0.1, -1.8][rng.below(3)])
  recordings = List.filled_by(3, number => {
    var samples = List.filled(101, 0.0)
    for at, height in heights {
      samples[3 + 16 * at + if number == 0 and at == late { 10 } else { 0 }] = unit * height
    }

    single("{number}", samples)
  })

  expect are_near(lateness(recordings), [0.1, 0.0, 0.0])
}

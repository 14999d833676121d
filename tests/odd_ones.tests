// A few odd recordings don't decide the curve's shape.

import random
import typicalshape { Landmark, Options, average }
import ./helpers { bell, highest, single }

fn wave(time: F64, center: F64, width: F64) -> F64 { (-((time - center) / width).powi(2)).exp() }

// A small wave, a spike, a dip and a broad wave, at a pace of its own and with a little noise.
fn heartbeat(edit rng: random.Rng, length: Size, scale: F64 = 1.0) -> List<F64> {
  delay = 0.6 * (rng.float() - 0.5)
  List.filled_by(length, at => {
    even = F64(at) / F64(length - 1)
    time = even - delay * even * (1.0 - even)
    waves = 0.2 * wave(time, 0.2, 0.04) + 0.4 * wave(time, 0.75, 0.06)
    scale * (waves + wave(time, 0.45, 0.02) - 0.3 * wave(time, 0.52, 0.02)) + 0.005 * rng.normal()
  })
}

// Whether it has all four features in order, each with at least half of its height.
fn is_heartbeat(curve: [F64]) -> Bool {
  spike = curve.find_max_by(value => value) else panic("a curve has steps")
  dip = spike + (curve[spike..].find_min_by(value => value) else panic("the spike is there"))
  curve[spike] > 0.5
    and curve[..max(spike - 6, 0)].any(value => value > 0.1)
    and curve[dip] < -0.15
    and highest(curve[dip..]) > 0.2
}

test "a landmark that only an upside-down recording has doesn't cost the curve a feature" {
  var rng = random.new(1)
  var recordings = List.filled_by(12, at => single("{at}", heartbeat(edit rng, 80)))
  recordings.push(single("leads swapped", heartbeat(edit rng, 80, -1.0)))
  expect is_heartbeat(average(recordings).curve[0])

  recordings[12].landmarks.push(Landmark { name: "fault", sample: 5 })
  expect is_heartbeat(average(recordings).curve[0])
}

// What sets the odd recordings apart, besides their values.
type Sign = more_landmarks | first_names | nearest_length

test "the curve has the features that nearly all have, whatever sets the others apart" (seed: u32) {
  var rng = random.new(seed)
  sign = Sign.all[rng.below(3)]
  odd_count = if sign == :more_landmarks { 1 + rng.below(2) } else { 8 }
  scale = [-1.0, 0.0][rng.below(2)]
  var recordings = List.filled_by(9 * odd_count, at => single("beat {at}", heartbeat(edit rng, 80)))
  for at in 0..odd_count {
    name = if sign == :first_names { "artifact {at}" } else { "odd {at}" }
    var odd =
      single(name, heartbeat(edit rng, if sign == :nearest_length { 70 } else { 80 }, scale))
    if sign == :more_landmarks { odd.landmarks.push(Landmark { name: "fault", sample: 5 }) }
    recordings.push(odd)
  }

  options = Options { steps: if sign == :nearest_length { 70 } else { 80 } }
  expect is_heartbeat(average(recordings, options).curve[0])
}

test "a recording of middling height doesn't erase a small peak that it lacks, under any name" {
  odd_name = each("a", "z")
  var rng = random.new(1)
  for _ in 0..100 {
    names = [odd_name, "b", "c", "d", "e", "f", "g", "h", "i", "j"]
    shape = average(List.filled_by(10, number => {
      (small, large) = if number == 0 {
        (0.0, 60.0)
      } else {
        (5.0, if number < 5 { 50.0 } else { 70.0 })
      }

      samples = List.filled_by(101, at => {
        small * bell(at, 30.0, 3.0) + large * bell(at, 75.0, 10.0) + 0.1 * rng.normal()
      })

      single(names[number], samples)
    }))

    top = shape.curve[0][..50].find_max_by(value => value) else panic("a curve has steps")
    expect 4.2 <= shape.curve[0][top] <= 5.0 and 28 <= top <= 32
    for number, report in shape.reports {
      there = report.excursions.filter(it => it.from.step <= top <= it.to.step)
      expect there.map(it => it.side) == if number == 0 { [:below] } else { [] }
    }
  }
}

// A few odd recordings don't decide the curve's shape.

import random
import typicalshape { Landmark, Options, average }
import ./helpers { are_near, bell, evening, highest, single }

// A small wave, a spike, a dip and a broad wave, at a pace of its own and with a little noise.
fn heartbeat(edit rng: random.Rng, length: Size, scale: F64 = 1.0) -> List<F64> {
  delay = 0.6 * (rng.float() - 0.5)
  List.filled_by(length, at => {
    even = F64(at) / F64(length - 1)
    time = even - delay * even * (1.0 - even)
    waves = 0.2 * bell(time, 0.2, 0.04) + 0.4 * bell(time, 0.75, 0.06)
    scale * (waves + bell(time, 0.45, 0.02) - 0.3 * bell(time, 0.52, 0.02)) + 0.005 * rng.normal()
  })
}

// Whether it has all four features in order, each with at least half of its height.
fn is_heartbeat(curve: [F64]) -> Bool {
  spike = curve.find_max_by(value => value) else panic("a curve has steps")
  dip = spike + (curve[spike..].find_min_by(value => value) else panic("the spike is there"))
  curve[spike] > 0.5
    and curve[..max(spike - 6, 0)].any(value => value > 0.1)
    and curve[dip] < -0.15
    and highest(curve[dip..]) > 0.2
}

test "a landmark that only an upside-down recording has doesn't cost the curve a feature" {
  var rng = random.new(1)
  var recordings = List.filled_by(12, at => single("{at}", heartbeat(edit rng, 80)))
  recordings.push(single("leads swapped", heartbeat(edit rng, 80, -1.0)))
  expect is_heartbeat(average(recordings).curve[0])

  recordings[12].landmarks.push(Landmark { name: "fault", sample: 5 })
  expect is_heartbeat(average(recordings).curve[0])
}

// What sets the odd recordings apart, besides their values.
type Sign = more_landmarks | first_names | nearest_length

test "the curve has the features that nearly all have, whatever sets the others apart" (seed: u32) {
  var rng = random.new(seed)
  sign = Sign.all[rng.below(3)]
  odd_count = if sign == :more_landmarks { 1 + rng.below(2) } else { 8 }
  scale = [-1.0, 0.0][rng.below(2)]
  var recordings = List.filled_by(9 * odd_count, at => single("beat {at}", heartbeat(edit rng, 80)))
  for at in 0..odd_count {
    name = if sign == :first_names { "artifact {at}" } else { "odd {at}" }
    var odd =
      single(name, heartbeat(edit rng, if sign == :nearest_length { 70 } else { 80 }, scale))
    if sign == :more_landmarks { odd.landmarks.push(Landmark { name: "fault", sample: 5 }) }
    recordings.push(odd)
  }

  options = Options { steps: if sign == :nearest_length { 70 } else { 80 } }
  expect is_heartbeat(average(recordings, options).curve[0])
}

const ten_names: List<Text> = ["a", "b", "c", "d", "e", "f", "g", "h", "i", "j"]

test "a recording of middling height doesn't erase a small peak that it lacks, under any name" {
  odd_name = each("a", "z")
  var rng = random.new(1)
  for _ in 0..100 {
    shape = average(List.filled_by(10, number => {
      (small, large) = if number == 0 {
        (0.0, 60.0)
      } else {
        (5.0, if number < 5 { 50.0 } else { 70.0 })
      }

      samples = List.filled_by(101, at => {
        small * bell(F64(at), 30.0, 3.0) + large * bell(F64(at), 75.0, 10.0) + 0.1 * rng.normal()
      })

      single(if number == 0 { odd_name } else { ten_names[number] }, samples)
    }))

    top = shape.curve[0][..50].find_max_by(value => value) else panic("a curve has steps")
    expect 4.2 <= shape.curve[0][top] <= 5.0 and 28 <= top <= 32
    for number, report in shape.reports {
      there = report.excursions.filter(it => it.from.step <= top <= it.to.step)
      expect there.map(it => it.side) == if number == 0 { [:below] } else { [] }
    }
  }
}

// As recorded, it would spread the peak over the rest. README.md gives this limit.
test "evened out, a recording that rests above the others' small peak doesn't erase it" {
  recordings = List.filled_by(10, number => {
    single(ten_names[number], List.filled_by(101, at => {
      if number == 0 { return 20.0 + 60.0 * bell(F64(at), 75.0, 10.0) }
      5.0 * bell(F64(at), 30.0, 3.0)
        + (if number < 5 { 50.0 } else { 70.0 }) * bell(F64(at), 75.0, 10.0)
    }))
  })

  curve = average(recordings, evening()).curve[0]
  expect are_near([curve[0], curve[30], curve[75]], [2.0, 6.5, 63.0], 0.1)
}

// What the odd recording has in place of the others' small peak.
type Oddity = nothing | a_trace | a_dip | a_peak_elsewhere

// Ten recordings have a large peak. The odd one's is of middling height, so that by the squared
// differences it's the most like the others.
fn nine_and_an_odd_one(edit rng: random.Rng, height: F64, noise: F64) -> List<List<F64>> {
  (center, width) = (0.15 + 0.2 * rng.float(), 0.02 + 0.025 * rng.float())
  (oddity, gap) = (Oddity.all[rng.below(4)], 5.0 + 15.0 * rng.float())
  pace_varies = rng.chance(0.5)
  List.filled_by(10, number => {
    (length, delay) = if pace_varies {
      (90 + rng.below(23), 0.1 * (rng.float() - 0.5))
    } else {
      (101, 0.0)
    }

    large = if number == 0 { 60.0 } else if number < 5 { 60.0 - gap } else { 60.0 + gap }
    (share, place) = if number > 0 {
      (1.0, center + delay)
    } else {
      match oddity {
        :nothing => (0.0, center)
        :a_trace => (0.2, center)
        :a_dip => (-1.0, center)
        :a_peak_elsewhere => (1.0, 0.95)
      }
    }

    List.filled_by(length, at => {
      time = F64(at) / F64(length - 1)
      share * height * bell(time, place, width)
        + large * bell(time, 0.7, 0.1)
        + noise * rng.normal()
    })
  })
}

test "a clear peak or dip that nine in ten have is in the curve, however small it is" (seed: u32) {
  var rng = random.new(seed)
  height = [1.0, 5.0, -5.0][rng.below(3)]
  rows =
    nine_and_an_odd_one(edit rng, height, noise: height.abs() * [0.0, 0.02, 0.04][rng.below(3)])
  scale = [1.0, -0.003][rng.below(2)]
  recordings = List.filled_by(rows.size, number => {
    single("{rng.below(10)} {number}", rows[number].map(value => scale * value))
  })

  curve = average(recordings).curve[0]
  expect 0.7 < highest(curve[..curve.size * 45 / 100].map(value => value / (scale * height))) < 1.1
}

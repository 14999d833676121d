// Draws recordings that differ in level and size, and checks that evening out hides only that.

import random
import typicalshape { Landmark, Norm, Options, Recording, Steps, Votes, average }
import ./generators { random_peak }
import ./helpers { are_near, bell, bump, evening, marked, single }

// The level and the size at which one sensor reads a movement.
data Calibration { level: F64, factor: F64 }

fn Calibration.new(edit rng: random.Rng) -> Calibration {
  Calibration { level: 20.0 * rng.normal(), factor: (2.0 * rng.normal()).exp() }
}

fn Calibration.read(self, movement: [F64]) -> List<F64> {
  movement.map(value => @level + @factor * value)
}

// Most of these repeat their values, exactly or nearly, so that alignments have ties.
fn random_movement(edit rng: random.Rng, length: Size) -> List<F64> {
  match rng.below(6) {
    0 => [3.0, 0.0] + List.filled_by(length - 2, _ => F64(rng.below(4)))
    1 => List.filled_by(length, at => F64(min(at, length - at)))
    2 => List.filled_by(length, at => (720.0 * F64(at) / F64(length)).to_radians().sin())
    3 => bump(length, 0.4 * rng.float())
    4 => List.filled(length, 0.1)
    else => List.filled_by(length, _ => rng.normal())
  }
}

fn scaled_copies(edit rng: random.Rng) -> List<Recording> {
  length = 5 + rng.below(if rng.chance(0.7) { 10 } else { 60 })
  movements = List.filled_by(1 + rng.below(2), _ => random_movement(edit rng, length))
  landmarks = List.filled_by(rng.below(2), _ => Landmark { name: "a", sample: rng.below(length) })
  List.filled_by(2 + rng.below(6), at => {
    channels = movements.map(movement => Calibration(edit rng).read(movement))
    Recording { name: "{at}", channels, landmarks }
  })
}

// Ties go wrong in few draws, so this makes more than a test with a seed would.
test "recordings that differ only in level and size have no slips, in any number of steps" {
  var rng = random.new(1)
  for _ in 0..400 {
    recordings = scaled_copies(edit rng)
    options = Options {
      ..evening(recordings[0].channels.size),
      steps: Steps(2 + rng.below(2 * recordings[0].channels[0].size)),
      votes: Votes.all[rng.below(2)],
      timing_tolerance: 0.0,
    }

    shape = average(recordings, options)
    expect shape.reports.all(report => report.slips.is_empty())
    expect recordings.map(recording => shape.norm.judge(recording)) == shape.reports
    expect Norm.load(shape.norm.text()) == shape.norm
  }
}

// The norm's recordings are far from 0, so rounding has moved their samples more than the new
// one's.
test "nor has one more of them that's judged, even if it's more precise than they are" {
  var rng = random.new(1)
  for _ in 0..400 {
    copies = scaled_copies(edit rng)
    raised = Calibration { level: 1e6, factor: 1.0 }
    recordings =
      copies[1..].map(it => Recording { ..it, channels: it.channels.map(row => raised.read(row)) })
    options = Options {
      ..evening(copies[0].channels.size),
      steps: Steps(2 + rng.below(2 * copies[0].channels[0].size)),
      timing_tolerance: 0.0,
    }

    expect average(recordings, options).norm.judge(copies[0]).slips.is_empty()
  }
}

test "at the default length, their curve is their point-by-point mean" (seed: u32) {
  var rng = random.new(seed)
  recordings = scaled_copies(edit rng)
  shape = average(recordings, evening(recordings[0].channels.size))
  expect shape.reports.all(report => report.slips.is_empty())
  for channel, values in shape.curve {
    mean = List.filled_by(recordings[0].channels[0].size, at => {
      recordings.sum(recording => recording.channels[channel][at]) / F64(recordings.size)
    })

    expect are_near(values, mean)
  }
}

fn rest(edit rng: random.Rng) -> List<F64> { List.filled(1 + rng.below(30), 0.0) }

// Evening gives every recording the same highest sample, but the lower peak is left to rounding.
test "peaks that are shared once they're evened out keep their heights" {
  var rng = random.new(1)
  for _ in 0..150 {
    high = random_peak(edit rng, 10.0, 20).samples
    low = random_peak(edit rng, 6.0, 20).samples
    calibrations = List.filled_by(2 + rng.below(4), _ => Calibration(edit rng))
    recordings = calibrations.map(calibration => {
      movement = rest(edit rng) + high + rest(edit rng) + low + rest(edit rng)
      top = movement.find(6.0) else panic("the low peak has a top")
      marked("{calibration}", calibration.read(movement), [("low", top)])
    })

    steps = Steps(high.size + low.size + 4 + rng.below(40))
    shape = average(recordings, Options { ..evening(), steps })
    tops = [10.0, 6.0].map(
      top => calibrations.sum(it => it.level + it.factor * top) / F64(calibrations.size)
    )
    expect shape.curve[0].any(value => value.is_near(tops[0], 1e-9))
    expect shape.curve[0][shape.landmarks["low"]].is_near(tops[1], 1e-9)
  }
}

// The bend of a knee through a stride, in degrees.
fn knee(time: F64) -> F64 {
  5.0 + 15.0 * bell(time, 0.15, 0.08) + 55.0 * bell(time, 0.7, 0.14)
}

test "a stride that's shallow, or from a sensor that's high, is out of the band and on time" {
  odd = each(Calibration { level: 0.0, factor: 0.65 }, Calibration { level: 10.0, factor: 1.0 })
  var rng = random.new(1)
  for _ in 0..10 {
    recordings = List.filled_by(10, number => {
      length = 90 + rng.below(30)
      bends = List.filled_by(length, at => knee(F64(at) / F64(length - 1)) + 0.1 * rng.normal())
      single("{number}", if number == 3 { odd.read(bends) } else { bends })
    })

    shape = average(recordings, evening())
    for number, report in shape.reports {
      expect report.slips.is_empty() and report.excursions.is_empty() == (number != 3)
      expect report.excursions.all(it => it.side == if odd.level > 0.0 { :above } else { :below })
    }

    usual = List.filled_by(shape.times.size, step => knee(F64(step) / F64(shape.times.size - 1)))
    mean = Calibration { level: odd.level / 10.0, factor: (9.0 + odd.factor) / 10.0 }
    expect are_near(shape.curve[0], mean.read(usual), 3.0)
  }
}

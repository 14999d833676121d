// Noisy and rounded recordings, for false_slips.tests and missed_slips.tests.

import random
import typicalshape { Options, Recording, average }
import ./generators { filtered_noise }
import ./helpers { bell, single }

// How a sensor reads a movement with one peak.
pub data Sensor {
  height: F64 = 50.0,
  noise: F64,
  // The share of its noise that each sample keeps from the one before, as after a filter.
  kept: F64 = 0.0,
  length: Size = 100,
  level: F64 = 0.0,
  // Whether it reads whole numbers of its unit.
  is_rounded: Bool = false,
  unit: F64 = 1.0,
}

// The top is in hundredths of the length.
pub fn Sensor.read(self, edit rng: random.Rng, name: Str, top: F64 = 25.0) -> Recording {
  stretch = F64(@length) / 100.0
  drift = filtered_noise(edit rng, @length + 1, @kept)[1..]  // The first only starts the filter.
  single(name, List.filled_by(@length, at => {
    value = @level + @height * bell(F64(at), top * stretch, 6.0 * stretch) + @noise * drift[at]
    @unit * if @is_rounded { value.round() } else { value }
  }))
}

pub fn Sensor.read_ten(self, edit rng: random.Rng) -> List<Recording> {
  List.filled_by(10, at => @read(edit rng, "{at}"))
}

// Has any length, level and units.
pub fn Sensor.varied(self, edit rng: random.Rng) -> Sensor {
  Sensor {
    ..self,
    length: 60 + rng.below(100),
    level: 100.0 * rng.normal(),
    unit: [1.0, 0.1, -1.8, 1e-20][rng.below(4)],
  }
}

// Two to eight noisy recordings of a movement. The first is behind by a delay at the middle.
pub fn noisy_movement(
  edit rng: random.Rng,
  delay: F64,
  movement: fn(F64) -> F64,
) -> List<Recording> {
  kept = [0.0, 0.7, 0.9, 0.97][rng.below(4)]
  List.filled_by(2 + rng.below(7), number => {
    length = 80 + rng.below(41)
    var samples = filtered_noise(edit rng, length, kept).map(value => 0.01 * value)
    for at, edit sample in samples {
      time = F64(at) / F64(length - 1)
      sample += movement(if number == 0 { time - 4.0 * delay * time * (1.0 - time) } else { time })
    }

    single("{rng.below(100)} {number}", samples)
  })
}

// Ten noisy recordings of a movement. The first falls behind, by 15% of its duration at the middle.
pub fn noisy_with_one_late(movement: fn(F64) -> F64) -> List<Recording> {
  var rng = random.new(7)
  List.filled_by(10, number => {
    length = 120 + 7 * number
    delay = if number == 0 { 0.6 } else { 0.0 }
    samples = List.filled_by(length, at => {
      time = F64(at) / F64(length - 1)
      movement(time - delay * time * (1.0 - time)) + 0.01 * rng.normal()
    })

    single("{number}", samples)
  })
}

pub fn only_first_is_late(recordings: [Recording], options: Options = Options {}) -> Bool {
  reports = average(recordings, options).reports
  reports[0].slips.any(slip => slip.direction == :late and slip.amount > 0.1)
    and reports[1..].all(report => report.slips.is_empty())
}

// 30 samples, which are 0 after the start but for a feature that's centered on one of them.
pub fn with_feature(start: [F64], feature: [F64], center: Int) -> List<F64> {
  var samples = copy start
  samples.grow_to(center - feature.size / 2, 0.0)
  samples.extend(feature)
  samples.grow_to(30, 0.0)
  samples
}

// The start of a recording, beside which a change of 1 is a last digit.
pub const tall_peak: List<F64> = [0.0, 0.0, 10.0, 30.0, 50.0, 30.0, 10.0]

// For each recording, the amounts of its slips added up, with early ones negative.
pub fn lateness(recordings: [Recording]) -> List<F64> {
  average(recordings).reports.map(report => {
    report.slips.sum(slip => if slip.direction == :late { slip.amount } else { -slip.amount })
  })
}

// Noise and rounding don't make a recording early or late, and don't hide one that is.

import random
import typicalshape { Landmark, Options, Recording, Report, average }
import ./helpers { bell, single }

// 100 samples with one peak, as one sensor reads them.
data Sensor { height: F64 = 50.0, noise: F64 }

fn Sensor.read(self, edit rng: random.Rng, name: Str, top: F64 = 25.0) -> Recording {
  single(name, List.filled_by(100, at => @height * bell(at, top, 6.0) + @noise * rng.normal()))
}

fn Sensor.read_ten(self, edit rng: random.Rng) -> List<Recording> {
  List.filled_by(10, at => @read(edit rng, "{at}"))
}

fn count_slipping(reports: [Report]) -> Int { reports.count(report => not report.slips.is_empty()) }

test "where nothing stands out from the noise, recordings seldom slip" {
  sensor = Sensor { height: each(50.0, 0.0), noise: 10.0 }
  var rng = random.new(1), slipping = 0
  for _ in 0..20 {
    slipping += count_slipping(average(sensor.read_ten(edit rng)).reports)
  }

  expect slipping <= 10
}

test "a late landmark shows, though its peak is lost in the noise" {
  var rng = random.new(each(1..=5))
  shape = average(List.filled_by(10, number => {
    top = if number == 0 { 40 } else { 25 }
    recording = Sensor { noise: 10.0 }.read(edit rng, "{number}", F64(top))
    Recording { ..recording, landmarks: [Landmark { name: "top", sample: top }] }
  }))

  expect shape.reports[0].offsets[shape.landmarks["top"]].is_near(0.152, 0.001)
  expect shape.reports[0].slips.any(slip => slip.direction == :late)
}

test "a late peak shows with no landmark, if it's well above the noise" {
  var rng = random.new(each(1..=5))
  sensor = Sensor { noise: 3.0 }
  reports = average(sensor.read_ten(edit rng)[1..] + [sensor.read(edit rng, "late", 40.0)]).reports
  expect reports[9].offsets[25].is_near(0.15, 0.03)
  expect reports[9].slips.any(slip => slip.direction == :late)
}

test "flat recordings are on time in fewer steps than they have samples" {
  recordings = [single("a", List.filled(15, 1.6)), single("b", List.filled(15, 5.9))]
  expect count_slipping(average(recordings, Options { steps: 7 }).reports) == 0
}

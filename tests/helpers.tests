import typicalshape { ChannelOptions, Landmark, Options, Pair, Recording, Report, Shape }

pub fn single(name: Str, samples: List<F64>) -> Recording {
  Recording { name, channels: [samples] }
}

pub fn marked(name: Str, samples: List<F64>, marks: [(Str, Int)]) -> Recording {
  landmarks = marks.map(((landmark, sample)) => Landmark { name: landmark, sample })
  Recording { name, channels: [samples], landmarks }
}

// A smooth peak of height 1. The center and the width are in the same units as the place.
pub fn bell(place: F64, center: F64, width: F64) -> F64 {
  (-((place - center) / width).powi(2)).exp()
}

// The samples of a bell whose center is a share of the recording's duration.
pub fn bump(length: Size, center: F64, height: F64 = 1.0) -> List<F64> {
  List.filled_by(length, at => height * bell(F64(at) / F64(length - 1), center, 0.08))
}

pub fn highest(values: [F64]) -> F64 { values.max() else panic("there are no values") }

pub fn lowest(values: [F64]) -> F64 { values.min() else panic("there are no values") }

// Whether two lists are the same, up to rounding.
pub fn are_near(found: [F64], expected: [F64], tolerance: F64 = 1e-9) -> Bool {
  found.size == expected.size
    and List.filled_by(found.size, at => found[at] - expected[at]).all(it => it.abs() <= tolerance)
}

// Whether a number is the same as another, up to a share of its size that rounding could give.
pub fn is_close(a: F64, b: F64) -> Bool { (a - b).abs() <= 1e-9 * a.abs() }

// Evens out every channel.
pub fn evening(channel_count: Size = 1) -> Options {
  Options { channels: List.filled(channel_count, ChannelOptions { even_out: true }) }
}

pub fn twice(recording: Recording) -> List<Recording> {
  [Recording { ..recording, name: "first" }, Recording { ..recording, name: "second" }]
}

// How far a sample is above the curve, at a step that it's matched with.
pub fn difference(recording: Recording, shape: Shape, channel: Int, pair: Pair) -> F64 {
  recording.channels[channel][pair.sample] - shape.curve[channel][pair.step]
}

pub fn is_finite(report: Report) -> Bool {
  amounts = report.excursions.map(it => it.excess) + report.slips.map(it => it.amount)
  numbers = amounts + report.scores + report.relative_sizes + report.offsets
  (numbers + [report.cost, report.score, report.relative_duration]).all(x => x.is_finite())
}

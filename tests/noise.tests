// Noise and rounding don't make a recording early or late, and don't hide one that is.

import random
import typicalshape { ChannelOptions, Landmark, Norm, Options, Recording, Report, Steps, average }
import ./generators { filtered_noise, random_steps }
import ./helpers { are_near, bell, marked, single, twice }

// How a sensor reads a movement with one peak.
data Sensor {
  height: F64 = 50.0,
  noise: F64,
  // The share of its noise that each sample keeps from the one before, as after a filter.
  kept: F64 = 0.0,
  length: Size = 100,
  level: F64 = 0.0,
  // Whether it reads whole numbers of its unit.
  is_rounded: Bool = false,
  unit: F64 = 1.0,
}

// The top is in hundredths of the length.
fn Sensor.read(self, edit rng: random.Rng, name: Str, top: F64 = 25.0) -> Recording {
  stretch = F64(@length) / 100.0
  drift = filtered_noise(edit rng, @length + 1, @kept)[1..]  // The first only starts the filter.
  single(name, List.filled_by(@length, at => {
    value = @level + @height * bell(F64(at), top * stretch, 6.0 * stretch) + @noise * drift[at]
    @unit * if @is_rounded { value.round() } else { value }
  }))
}

fn Sensor.read_ten(self, edit rng: random.Rng) -> List<Recording> {
  List.filled_by(10, at => @read(edit rng, "{at}"))
}

fn count_slipping(reports: [Report]) -> Int { reports.count(report => not report.slips.is_empty()) }

test "where nothing stands out from the noise, recordings seldom slip" {
  sensor = Sensor { height: each(50.0, 0.0), noise: 10.0 }
  var rng = random.new(1), slipping = 0
  for _ in 0..20 {
    slipping += count_slipping(average(sensor.read_ten(edit rng)).reports)
  }

  expect slipping <= 10
}

test "a late landmark shows, though its peak is lost in the noise" {
  var rng = random.new(each(1..=5))
  shape = average(List.filled_by(10, number => {
    top = if number == 0 { 40 } else { 25 }
    recording = Sensor { noise: 10.0 }.read(edit rng, "{number}", F64(top))
    Recording { ..recording, landmarks: [Landmark { name: "top", sample: top }] }
  }))

  expect shape.reports[0].offsets[shape.landmarks["top"]].is_near(0.152, 0.001)
  expect shape.reports[0].slips.any(slip => slip.direction == :late)
}

test "a late peak shows with no landmark, if it's well above the noise" {
  var rng = random.new(each(1..=5))
  sensor = Sensor { noise: 3.0 }
  reports = average(sensor.read_ten(edit rng)[1..] + [sensor.read(edit rng, "late", 40.0)]).reports
  expect reports[9].offsets[25].is_near(0.15, 0.03)
  expect reports[9].slips.any(slip => slip.direction == :late)
}

test "flat recordings are on time in fewer steps than they have samples" {
  recordings = [single("a", List.filled(15, 1.6)), single("b", List.filled(15, 5.9))]
  expect count_slipping(average(recordings, Options { steps: 7 }).reports) == 0
}

test "against a norm of one recording, those on time seldom slip, and a late one shows" {
  sensor = Sensor { noise: 0.5 }
  var rng = random.new(1), slipping = 0
  for _ in 0..20 {
    norm = average([sensor.read(edit rng, "reference")]).norm
    judged = sensor.read_ten(edit rng) + [sensor.read(edit rng, "late", 40.0)]
    reports = judged.map(recording => norm.judge(recording))
    slipping += count_slipping(reports[..10])
    expect reports[10].offsets[25].is_near(0.15, 0.02)
    expect reports[10].slips.any(slip => slip.direction == :late)

    loaded = Norm.load(norm.text())
    expect judged.map(recording => loaded.judge(recording)) == reports
  }

  expect slipping <= 10
}

test "whole-number readings seldom slip, whether they're averaged or judged" {
  sensor = Sensor { noise: each(0.3, 0.2), is_rounded: true }
  var rng = random.new(1), averaged = 0, judged = 0
  for _ in 0..20 {
    shape = average(sensor.read_ten(edit rng))
    averaged += count_slipping(shape.reports)
    judged += count_slipping(sensor.read_ten(edit rng).map(it => shape.norm.judge(it)))
  }

  expect averaged <= 4 and judged <= 4
}

// 30 samples, which are 0 after the start but for a feature that's centered on one of them.
fn with_feature(start: [F64], feature: [F64], center: Int) -> List<F64> {
  var samples = copy start
  samples.grow_to(center - feature.size / 2, 0.0)
  samples.extend(feature)
  samples.grow_to(30, 0.0)
  samples
}

// For each recording, the amounts of its slips added up, with early ones negative.
fn lateness(recordings: [Recording]) -> List<F64> {
  average(recordings).reports.map(report => {
    report.slips.sum(slip => if slip.direction == :late { slip.amount } else { -slip.amount })
  })
}

const peak: List<F64> = [0.0, 0.0, 10.0, 30.0, 50.0, 30.0, 10.0]

test "a flicker of the last digit isn't timed, in any units" {
  divisor = each(1.0, 10.0)
  recordings = [("a", 10), ("b", 18), ("c", 27)].map(((name, at)) => {
    single(name, with_feature(peak, [1.0], at).map(value => value / divisor))
  })

  expect count_slipping(average(recordings).reports) == 0
}

test "it's timed if it's marked, and so is a larger feature in its place" {
  is_marked = each(true, false)
  recordings = [("a", 10), ("b", 18), ("c", 27)].map(((name, at)) => {
    if is_marked {
      return marked(name, with_feature(peak, [1.0], at), [("tick", at)])
    }

    single(name, with_feature(peak, [10.0, 20.0, 10.0], at))
  })

  expect are_near(lateness(recordings), [-0.276, 0.0, 0.310], 0.001)
}

test "a lone sample that's all the movement there is isn't a flicker" {
  recordings = [5, 15, 25].map(at => single("{at}", with_feature([], [10.0], at)))
  expect are_near(lateness(recordings), [-0.345, 0.0, 0.345], 0.001)
}

// Three recordings that start alike, and have a feature from sample 10, 17 and 24 in turn.
fn spaced_out(start: [F64], feature: [F64]) -> List<Recording> {
  [("a", 10), ("b", 17), ("c", 24)].map(((name, first)) => {
    single(name, with_feature(start, feature, first + feature.size / 2))
  })
}

test "a blip of one digit is a flicker for up to 3 samples, and is timed if it lasts longer" {
  expect count_slipping(average(spaced_out(peak, [1.0, 1.0, 1.0])).reports) == 0
  expect are_near(lateness(spaced_out(peak, [1.0, 1.0, 1.0, 1.0])), [-0.241, 0.0, 0.241], 0.001)
}

test "a blip that all have is a flicker in a range of 10 digits, and is timed in a smaller one" {
  expect count_slipping(average(spaced_out([0.0, 0.0, 0.0, 10.0], [1.0])).reports) == 0
  expect are_near(lateness(spaced_out([0.0, 0.0, 0.0, 9.0], [1.0])), [-0.241, 0.0, 0.241], 0.001)
}

// All 0, but for a 10 at every other sample, seven times.
fn zigzag(length: Size, first: Int) -> Recording {
  single("zigzag", List.filled_by(length, at => {
    if first <= at <= first + 12 and (at - first) % 2 == 0 { 10.0 } else { 0.0 }
  }))
}

test "against a norm of copies, a zigzag is timed in 19 samples, and counts as noise in 20" {
  short = average(twice(zigzag(19, 1))).norm.judge(zigzag(19, 5))
  expect short.slips.map(slip => (slip.direction, slip.amount.to_fixed(3))) == [(:late, "0.222")]

  long = average(twice(zigzag(20, 1))).norm.judge(zigzag(20, 5))
  expect long.slips.is_empty() and short.cost == 0.0 and long.cost == 0.0
}

// Has any length, level and units.
fn Sensor.varied(self, edit rng: random.Rng) -> Sensor {
  Sensor {
    ..self,
    length: 60 + rng.below(100),
    level: 100.0 * rng.normal(),
    unit: [1.0, 0.1, -1.8, 1e-20][rng.below(4)],
  }
}

// Averages some recordings that are on time, judges five more, and returns all of their reports.
fn Sensor.reports(self, edit rng: random.Rng, count: Size) -> List<Report> {
  options = Options { steps: random_steps(edit rng, 40, 150) }
  shape = average(List.filled_by(count, at => @read(edit rng, "{at}")), options)
  shape.reports + List.filled_by(5, _ => shape.norm.judge(@read(edit rng, "new")))
}

fn are_seldom_slipping(reports: [Report]) -> Bool { 50 * count_slipping(reports) <= reports.size }

test "however weak the movement is, recordings that are on time seldom slip" {
  var rng = random.new(1), reports = List<Report>()
  for _ in 0..100 {
    sensor = Sensor { height: F64(rng.below(12)), noise: 1.0, kept: [0.0, 0.6][rng.below(2)] }
    reports += sensor.varied(edit rng).reports(edit rng, 2 + rng.below(9))
  }

  expect are_seldom_slipping(reports)
}

test "flat recordings are on time, whatever their levels, lengths and steps" (seed: u32) {
  var rng = random.new(seed)
  recordings = List.filled_by(1 + rng.below(5), at => {
    single("{at}", List.filled(2 + rng.below(40), 10.0 * rng.normal()))
  })

  options = Options { steps: Steps(2 + rng.below(30)) }
  expect count_slipping(average(recordings, options).reports) == 0
}

test "a norm of one recording or of its copies tells those on time from late ones, at any noise" {
  var rng = random.new(1), reports = List<Report>()
  for _ in 0..100 {
    sensor = Sensor { noise: 0.05 + 3.0 * rng.float() }.varied(edit rng)
    reference = sensor.read(edit rng, "")
    copies = List.filled_by(1 + rng.below(3), at => Recording { ..reference, name: "{at}" })
    channels: List<ChannelOptions> = [ChannelOptions { even_out: rng.chance(0.3) }]
    norm = average(copies, Options { steps: random_steps(edit rng, 40, 150), channels }).norm
    reports += List.filled_by(5, _ => norm.judge(sensor.read(edit rng, "new")))
    expect norm.judge(sensor.read(edit rng, "late", 40.0)).slips.any(it => it.direction == :late)
  }

  expect are_seldom_slipping(reports)
}

test "rounded readings of any size tell those on time from late ones, in one channel or several" {
  var rng = random.new(1), reports = List<Report>()
  for _ in 0..100 {
    height = 12.0 + 100.0 * rng.float()
    sensor = Sensor { height, noise: 0.1 + 0.4 * rng.float(), is_rounded: true }.varied(edit rng)
    channels = List.filled([1, 1, 4][rng.below(3)], ChannelOptions { even_out: rng.chance(0.3) })
    recordings = List.filled_by(6 + rng.below(10), at => Recording {
      name: "{at}",
      channels: channels.map(
        _ => sensor.read(edit rng, "", if at == 0 { 40.0 } else { 25.0 }).channels[0]
      ),
    })

    shape = average(recordings[5..], Options { steps: random_steps(edit rng, 40, 150), channels })
    reports += shape.reports + recordings[1..5].map(recording => shape.norm.judge(recording))
    expect shape.norm.judge(recordings[0]).slips.any(slip => slip.direction == :late)
  }

  expect are_seldom_slipping(reports)
}

test "rounded readings seldom slip where the movement is only a few digits, or there's none" {
  var rng = random.new(1), reports = List<Report>()
  for _ in 0..50 {
    sensor = Sensor { height: F64(rng.below(10)), noise: 0.3, is_rounded: true }
    reports += sensor.varied(edit rng).reports(edit rng, 10)
  }

  expect are_seldom_slipping(reports)
}

test "spikes that every recording has aren't taken for flicker, if none is tiny" (seed: u32) {
  var rng = random.new(seed)
  heights = List.filled_by(1 + rng.below(6), _ => [10.0, -10.0, 20.0, 50.0][rng.below(4)])
  (late, unit) = (rng.below(heights.size), [1.0, 0.1, -1.8][rng.below(3)])
  recordings = List.filled_by(3, number => {
    var samples = List.filled(101, 0.0)
    for at, height in heights {
      samples[3 + 16 * at + if number == 0 and at == late { 10 } else { 0 }] = unit * height
    }

    single("{number}", samples)
  })

  expect are_near(lateness(recordings), [0.1, 0.0, 0.0])
}

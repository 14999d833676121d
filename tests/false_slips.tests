// Noise and rounding don't make a recording early or late. missed_slips.tests has the other side.

import random
import typicalshape { ChannelOptions, Norm, Options, Recording, Report, Steps, average }
import ./generators { random_steps }
import ./helpers { are_near, bell, single, twice }
import ./sensors {
  Sensor, lateness, noisy_movement, noisy_with_one_late, only_first_is_late, tall_peak,
  with_feature,
}

fn count_slipping(reports: [Report]) -> Int { reports.count(report => not report.slips.is_empty()) }

fn are_seldom_slipping(reports: [Report]) -> Bool { 50 * count_slipping(reports) <= reports.size }

// Averages some recordings that are on time, judges five more, and returns all of their reports.
fn Sensor.reports(self, edit rng: random.Rng, count: Size) -> List<Report> {
  options = Options { steps: random_steps(edit rng, 40, 150) }
  shape = average(List.filled_by(count, at => @read(edit rng, "{at}")), options)
  shape.reports + List.filled_by(5, _ => shape.norm.judge(@read(edit rng, "new")))
}

// Flat recordings

test "flat recordings of any length are on time" {
  recordings = [20, 55, 300].map(length => single("{length}", List.filled(length, 7.0)))
  expect average(recordings).reports.all(report => report.slips.is_empty())
}

test "flat recordings are on time in fewer steps than they have samples" {
  recordings = [single("a", List.filled(15, 1.6)), single("b", List.filled(15, 5.9))]
  expect count_slipping(average(recordings, Options { steps: 7 }).reports) == 0
}

test "flat recordings are on time, whatever their levels, lengths and steps" (seed: u32) {
  var rng = random.new(seed)
  recordings = List.filled_by(1 + rng.below(5), at => {
    single("{at}", List.filled(2 + rng.below(40), 10.0 * rng.normal()))
  })

  options = Options { steps: Steps(2 + rng.below(30)) }
  expect count_slipping(average(recordings, options).reports) == 0
}

// Noise during a rest

test "noise during a rest doesn't make anyone early or late" {
  expect only_first_is_late(noisy_with_one_late(time => bell(time, 0.4, 0.04)))
}

// One peak at the same time in every recording, with a slow ripple of 1% that's different in each.
fn rippled(number: Int) -> Recording {
  samples = List.filled_by(101, at => {
    bell(F64(at) / 100.0, 0.2, 0.04) + 0.01 * (F64(at * (number + 2)) / 10.0 + F64(number)).sin()
  })

  single("{number}", samples)
}

test "smooth noise during a rest doesn't make anyone early or late" {
  reports = average(List.filled_by(5, at => rippled(at))).reports
  expect reports.all(report => report.slips.is_empty())
}

test "a blip that one recording has during a rest doesn't make the others early or late" {
  var rng = random.new(each(1..=5))
  recordings = List.filled_by(7, number => {
    samples = List.filled_by(151, at => {
      blip = if number == 0 and 119 <= at <= 121 { 0.8 } else { 0.0 }
      bell(F64(at) / 150.0, 0.2, 0.04) + blip + 0.01 * rng.normal()
    })

    single("{number}", samples)
  })

  expect average(recordings).reports[1..].all(report => report.slips.is_empty())
}

test "a channel with no weight has no say in where the rests are" {
  var rng = random.new(7), recordings = noisy_with_one_late(time => bell(time, 0.4, 0.04))
  for edit recording in recordings {
    recording.channels.push(recording.channels[0].map(_ => 100.0 * rng.normal()))
  }

  channels: List<ChannelOptions> = [ChannelOptions {}, ChannelOptions { weight: 0.0 }]
  expect only_first_is_late(recordings, Options { channels })
}

// A slow drift can look like a feature by chance, so this counts the draws that go wrong.
test "whatever goes on in a rest, recordings that are on time seldom slip" {
  var rng = random.new(1), wrong = 0
  for _ in 0..100 {
    center = 0.15 + 0.2 * rng.float()
    var recordings = noisy_movement(edit rng, 0.0, time => bell(time, center, 0.04))
    if recordings.size > 2 and rng.chance(0.3) {
      edit samples = recordings[0].channels[0]
      samples[samples.size - 2 - rng.below(30)] += 0.8
    }

    reports = average(recordings, Options { steps: random_steps(edit rng, 100, 150) }).reports
    if reports[1..].any(report => not report.slips.is_empty()) { wrong += 1 }
  }

  expect wrong <= 5
}

test "a judged recording that's on time seldom slips in a rest, and a late one shows" {
  var rng = random.new(1), wrong = 0
  for _ in 0..100 {
    center = 0.15 + 0.2 * rng.float()
    recordings = noisy_movement(edit rng, 0.15, time => bell(time, center, 0.04))
    if recordings.size < 4 { continue }

    norm = average(recordings[2..], Options { steps: random_steps(edit rng, 100, 150) }).norm
    expect norm.judge(recordings[0]).slips.any(slip => slip.direction == :late)
    if not norm.judge(recordings[1]).slips.is_empty() { wrong += 1 }
  }

  expect wrong <= 5
}

// Weak movements

test "where nothing stands out from the noise, recordings seldom slip" {
  sensor = Sensor { height: each(50.0, 0.0), noise: 10.0 }
  var rng = random.new(1), slipping = 0
  for _ in 0..20 {
    slipping += count_slipping(average(sensor.read_ten(edit rng)).reports)
  }

  expect slipping <= 10
}

test "however weak the movement is, recordings that are on time seldom slip" {
  var rng = random.new(1), reports = List<Report>()
  for _ in 0..100 {
    sensor = Sensor { height: F64(rng.below(12)), noise: 1.0, kept: [0.0, 0.6][rng.below(2)] }
    reports += sensor.varied(edit rng).reports(edit rng, 2 + rng.below(9))
  }

  expect are_seldom_slipping(reports)
}

// A norm of one recording, or of copies

test "against a norm of one recording, those on time seldom slip, and a late one shows" {
  sensor = Sensor { noise: 0.5 }
  var rng = random.new(1), slipping = 0
  for _ in 0..20 {
    norm = average([sensor.read(edit rng, "reference")]).norm
    judged = sensor.read_ten(edit rng) + [sensor.read(edit rng, "late", 40.0)]
    reports = judged.map(recording => norm.judge(recording))
    slipping += count_slipping(reports[..10])
    expect reports[10].offsets[25].is_near(0.15, 0.02)
    expect reports[10].slips.any(slip => slip.direction == :late)

    loaded = Norm.load(norm.text())
    expect judged.map(recording => loaded.judge(recording)) == reports
  }

  expect slipping <= 10
}

test "a norm of one recording or of its copies tells those on time from late ones, at any noise" {
  var rng = random.new(1), reports = List<Report>()
  for _ in 0..100 {
    sensor = Sensor { noise: 0.05 + 3.0 * rng.float() }.varied(edit rng)
    reference = sensor.read(edit rng, "")
    copies = List.filled_by(1 + rng.below(3), at => Recording { ..reference, name: "{at}" })
    channels: List<ChannelOptions> = [ChannelOptions { even_out: rng.chance(0.3) }]
    norm = average(copies, Options { steps: random_steps(edit rng, 40, 150), channels }).norm
    reports += List.filled_by(5, _ => norm.judge(sensor.read(edit rng, "new")))
    expect norm.judge(sensor.read(edit rng, "late", 40.0)).slips.any(it => it.direction == :late)
  }

  expect are_seldom_slipping(reports)
}

// All 0, but for a 10 at every other sample, seven times.
fn zigzag(length: Size, first: Int) -> Recording {
  single("zigzag", List.filled_by(length, at => {
    if first <= at <= first + 12 and (at - first) % 2 == 0 { 10.0 } else { 0.0 }
  }))
}

test "against a norm of copies, a zigzag is timed in 19 samples, and counts as noise in 20" {
  short = average(twice(zigzag(19, 1))).norm.judge(zigzag(19, 5))
  expect short.slips.map(slip => (slip.direction, slip.amount.to_fixed(3))) == [(:late, "0.222")]

  long = average(twice(zigzag(20, 1))).norm.judge(zigzag(20, 5))
  expect long.slips.is_empty() and short.cost == 0.0 and long.cost == 0.0
}

// Rounded readings

test "a flicker of the last digit isn't timed, in any units" {
  divisor = each(1.0, 10.0)
  recordings = [("a", 10), ("b", 18), ("c", 27)].map(((name, at)) => {
    single(name, with_feature(tall_peak, [1.0], at).map(value => value / divisor))
  })

  expect count_slipping(average(recordings).reports) == 0
}

// Three recordings that start alike, and have a feature from sample 10, 17 and 24 in turn.
fn spaced_out(start: [F64], feature: [F64]) -> List<Recording> {
  [("a", 10), ("b", 17), ("c", 24)].map(((name, first)) => {
    single(name, with_feature(start, feature, first + feature.size / 2))
  })
}

test "a blip of one digit is a flicker for up to 3 samples, and is timed if it lasts longer" {
  expect count_slipping(average(spaced_out(tall_peak, [1.0, 1.0, 1.0])).reports) == 0
  expect are_near(
    lateness(spaced_out(tall_peak, [1.0, 1.0, 1.0, 1.0])),
    [-0.241, 0.0, 0.241],
    0.001,
  )
}

test "a blip that all have is a flicker in a range of 10 digits, and is timed in a smaller one" {
  expect count_slipping(average(spaced_out([0.0, 0.0, 0.0, 10.0], [1.0])).reports) == 0
  expect are_near(lateness(spaced_out([0.0, 0.0, 0.0, 9.0], [1.0])), [-0.241, 0.0, 0.241], 0.001)
}

test "whole-number readings seldom slip, whether they're averaged or judged" {
  sensor = Sensor { noise: each(0.3, 0.2), is_rounded: true }
  var rng = random.new(1), averaged = 0, judged = 0
  for _ in 0..20 {
    shape = average(sensor.read_ten(edit rng))
    averaged += count_slipping(shape.reports)
    judged += count_slipping(sensor.read_ten(edit rng).map(it => shape.norm.judge(it)))
  }

  expect averaged <= 4 and judged <= 4
}

test "rounded readings of any size tell those on time from late ones, in one channel or several" {
  var rng = random.new(1), reports = List<Report>()
  for _ in 0..100 {
    height = 12.0 + 100.0 * rng.float()
    sensor = Sensor { height, noise: 0.1 + 0.4 * rng.float(), is_rounded: true }.varied(edit rng)
    channels = List.filled([1, 1, 4][rng.below(3)], ChannelOptions { even_out: rng.chance(0.3) })
    recordings = List.filled_by(6 + rng.below(10), at => Recording {
      name: "{at}",
      channels: channels.map(
        _ => sensor.read(edit rng, "", if at == 0 { 40.0 } else { 25.0 }).channels[0]
      ),
    })

    shape = average(recordings[5..], Options { steps: random_steps(edit rng, 40, 150), channels })
    reports += shape.reports + recordings[1..5].map(recording => shape.norm.judge(recording))
    expect shape.norm.judge(recordings[0]).slips.any(slip => slip.direction == :late)
  }

  expect are_seldom_slipping(reports)
}

test "rounded readings seldom slip where the movement is only a few digits, or there's none" {
  var rng = random.new(1), reports = List<Report>()
  for _ in 0..50 {
    sensor = Sensor { height: F64(rng.below(10)), noise: 0.3, is_rounded: true }
    reports += sensor.varied(edit rng).reports(edit rng, 10)
  }

  expect are_seldom_slipping(reports)
}

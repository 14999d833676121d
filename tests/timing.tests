import random
import typicalshape { ChannelOptions, Direction, Options, Recording, average }
import ./generators { average_and_judge, random_input }
import ./helpers { bell, bump, marked, single }

fn three_on_time_and(odd_center: F64) -> List<Recording> {
  [
    single("a", bump(81, 0.5)),
    single("b", bump(101, 0.5)),
    single("c", bump(121, 0.5)),
    single("odd", bump(101, odd_center)),
  ]
}

test "the recording whose peak is off time slips, and the others don't" {
  (center, direction) = each((0.3, Direction.early), (0.7, Direction.late))
  reports = average(three_on_time_and(center)).reports
  expect reports[..3].all(report => report.slips.is_empty())

  [slip] = reports[3].slips else panic("there should be one slip")
  expect slip.direction == direction and slip.amount.is_near(0.2, 0.02)
  expect F64(slip.from.sample) < 100.0 * center < F64(slip.to.sample)
}

// A pulse of five samples, in 41.
fn pulse(name: Str, start: Size) -> Recording {
  single(name, List.filled_by(41, at => if start <= at < start + 5 { 1.0 } else { 0.0 }))
}

test "a sudden change has the typical time, and a late one is as late as it really is" {
  shape = average([pulse("a", 30), pulse("b", 10), pulse("c", 10), pulse("d", 10)])
  expect shape.curve == pulse("typical", 10).channels
  expect shape.reports[0].offsets[10].is_near(0.5, 1e-9)
}

test "a recording that's slower throughout is longer, but not late" {
  recordings = [single("a", bump(51, 0.5)), single("b", bump(51, 0.5)), single("c", bump(151, 0.5))]
  reports = average(recordings).reports
  expect reports.map(report => report.relative_duration) == [1.0, 1.0, 3.0]
  expect reports.all(report => report.slips.is_empty())
}

test "flat recordings of any length are on time" {
  recordings = [20, 55, 300].map(length => single("{length}", List.filled(length, 7.0)))
  expect average(recordings).reports.all(report => report.slips.is_empty())
}

// Only the landmarks tell these apart. The last is a quarter of its duration behind.
fn one_late_mark() -> List<Recording> {
  flat = List.filled(9, 0.0)
  [marked("a", flat, [("go", 2)]), marked("b", flat, [("go", 2)]), marked("c", flat, [("go", 4)])]
}

test "the offset at a landmark comes from the samples that were marked" {
  shape = average(one_late_mark())
  go = shape.landmarks["go"]
  expect shape.times[go] == 0.25
  expect shape.reports.map(report => report.offsets[go]) == [0.0, 0.0, 0.25]
}

test "an offset of just the tolerance isn't a slip" {
  expect average(one_late_mark(), Options { timing_tolerance: 0.25 }).reports[2].slips.is_empty()
  expect average(one_late_mark(), Options { timing_tolerance: 0.24 }).reports[2].slips.size == 1
}

// Ten noisy recordings of a movement. The first falls behind, by 15% of its duration at the middle.
fn noisy_with_one_late(movement: fn(F64) -> F64) -> List<Recording> {
  var rng = random.new(7)
  List.filled_by(10, number => {
    length = 120 + 7 * number
    delay = if number == 0 { 0.6 } else { 0.0 }
    samples = List.filled_by(length, at => {
      time = F64(at) / F64(length - 1)
      movement(time - delay * time * (1.0 - time)) + 0.01 * rng.normal()
    })

    single("{number}", samples)
  })
}

fn only_first_is_late(recordings: [Recording], options: Options = Options {}) -> Bool {
  reports = average(recordings, options).reports
  reports[0].slips.any(slip => slip.direction == :late and slip.amount > 0.1)
    and reports[1..].all(report => report.slips.is_empty())
}

test "noise during a rest doesn't make anyone early or late" {
  expect only_first_is_late(noisy_with_one_late(time => bell(time, 0.4, 0.04)))
}

// One peak at the same time in every recording, with a slow ripple of 1% that's different in each.
fn rippled(number: Int) -> Recording {
  samples = List.filled_by(101, at => {
    bell(F64(at) / 100.0, 0.2, 0.04) + 0.01 * (F64(at * (number + 2)) / 10.0 + F64(number)).sin()
  })

  single("{number}", samples)
}

test "nor does noise that's smooth" {
  reports = average(List.filled_by(5, at => rippled(at))).reports
  expect reports.all(report => report.slips.is_empty())
}

test "nor does a blip that one recording has during a rest" {
  var rng = random.new(each(1..=5))
  recordings = List.filled_by(7, number => {
    samples = List.filled_by(151, at => {
      blip = if number == 0 and 119 <= at <= 121 { 0.8 } else { 0.0 }
      bell(F64(at) / 150.0, 0.2, 0.04) + blip + 0.01 * rng.normal()
    })

    single("{number}", samples)
  })

  expect average(recordings).reports[1..].all(report => report.slips.is_empty())
}

test "neither a slow ramp nor a small peak is taken for a rest" {
  expect only_first_is_late(noisy_with_one_late(time => time))
  expect only_first_is_late(
    noisy_with_one_late(time => bell(time, 0.05, 0.04) + 0.15 * bell(time, 0.5, 0.04))
  )
}

test "a channel with no weight has no say in where the rests are" {
  var rng = random.new(7), recordings = noisy_with_one_late(time => bell(time, 0.4, 0.04))
  for edit recording in recordings {
    recording.channels.push(recording.channels[0].map(_ => 100.0 * rng.normal()))
  }

  channels: List<ChannelOptions> = [ChannelOptions {}, ChannelOptions { weight: 0.0 }]
  expect only_first_is_late(recordings, Options { channels })
}

test "a duration is relative to the median, which may be between two" {
  recordings = [41, 11, 31, 11].map(length => List.filled(length, 7.0))
  shape = average(List.filled_by(4, at => single("{at}", recordings[at])))
  expect shape.reports.map(report => report.relative_duration) == [2.0, 0.5, 1.5, 0.5]
}

test "time runs forward, and a step is in a slip just when it's off time" (seed: u32) {
  var rng = random.new(seed)
  var (recordings, options) = random_input(edit rng)
  shape = average_and_judge(edit rng, edit recordings, options)
  expect shape.times.is_sorted() and shape.times.first() == 0.0 and shape.times.last() == 1.0
  for report in shape.reports {
    for step, offset in report.offsets {
      found = report.slips.filter(slip => slip.from.step <= step <= slip.to.step)
      expected: List<Direction> = if offset > options.timing_tolerance {
        [:late]
      } else if offset < -options.timing_tolerance {
        [:early]
      } else {
        []
      }

      expect found.map(slip => slip.direction) == expected
      expect found.all(slip => offset.abs() <= slip.amount <= 1.0)
    }
  }
}

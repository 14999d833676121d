import random
import typicalshape { Direction, Options, Recording, average }
import ./generators { average_and_judge, random_input }
import ./helpers { bump, marked, single }

fn three_on_time_and(odd_center: F64) -> List<Recording> {
  [
    single("a", bump(81, 0.5)),
    single("b", bump(101, 0.5)),
    single("c", bump(121, 0.5)),
    single("odd", bump(101, odd_center)),
  ]
}

test "the recording whose peak is off time slips, and the others don't" {
  (center, direction) = each((0.3, Direction.early), (0.7, Direction.late))
  reports = average(three_on_time_and(center)).reports
  expect reports[..3].all(report => report.slips.is_empty())

  [slip] = reports[3].slips else panic("there should be one slip")
  expect slip.direction == direction and slip.amount.is_near(0.2, 0.02)
  expect F64(slip.from.sample) < 100.0 * center < F64(slip.to.sample)
}

// A pulse of five samples, in 41.
fn pulse(name: Str, start: Size) -> Recording {
  single(name, List.filled_by(41, at => if start <= at < start + 5 { 1.0 } else { 0.0 }))
}

test "a sudden change has the typical time, and a late one is as late as it really is" {
  shape = average([pulse("a", 30), pulse("b", 10), pulse("c", 10), pulse("d", 10)])
  expect shape.curve == pulse("typical", 10).channels
  expect shape.reports[0].offsets[10].is_near(0.5, 1e-9)
}

test "a recording that's slower throughout is longer, but not late" {
  recordings = [single("a", bump(51, 0.5)), single("b", bump(51, 0.5)), single("c", bump(151, 0.5))]
  reports = average(recordings).reports
  expect reports.map(report => report.relative_duration) == [1.0, 1.0, 3.0]
  expect reports.all(report => report.slips.is_empty())
}

// Only the landmarks tell these apart. The last is a quarter of its duration behind.
fn one_late_mark() -> List<Recording> {
  flat = List.filled(9, 0.0)
  [marked("a", flat, [("go", 2)]), marked("b", flat, [("go", 2)]), marked("c", flat, [("go", 4)])]
}

test "the offset at a landmark comes from the samples that were marked" {
  shape = average(one_late_mark())
  go = shape.landmarks["go"]
  expect shape.times[go] == 0.25
  expect shape.reports.map(report => report.offsets[go]) == [0.0, 0.0, 0.25]
}

test "an offset of just the tolerance isn't a slip" {
  expect average(one_late_mark(), Options { timing_tolerance: 0.25 }).reports[2].slips.is_empty()
  expect average(one_late_mark(), Options { timing_tolerance: 0.24 }).reports[2].slips.size == 1
}

test "a duration is relative to the median, which may be between two" {
  recordings = [41, 11, 31, 11].map(length => List.filled(length, 7.0))
  shape = average(List.filled_by(4, at => single("{at}", recordings[at])))
  expect shape.reports.map(report => report.relative_duration) == [2.0, 0.5, 1.5, 0.5]
}

test "time runs forward, and a step is in a slip just when it's off time" (seed: u32) {
  var rng = random.new(seed)
  var (recordings, options) = random_input(edit rng)
  shape = average_and_judge(edit rng, edit recordings, options)
  expect shape.times.is_sorted() and shape.times.first() == 0.0 and shape.times.last() == 1.0
  for report in shape.reports {
    for step, offset in report.offsets {
      found = report.slips.filter(slip => slip.from.step <= step <= slip.to.step)
      expected: List<Direction> = if offset > options.timing_tolerance {
        [:late]
      } else if offset < -options.timing_tolerance {
        [:early]
      } else {
        []
      }

      expect found.map(slip => slip.direction) == expected
      expect found.all(slip => offset.abs() <= slip.amount <= 1.0)
    }
  }
}

// A recording that jumps from one level to the next at these times.
fn stairs(edit rng: random.Rng, levels: [F64], jumps: [F64], noise_level: F64) -> List<F64> {
  length = 100 + rng.below(41)
  List.filled_by(length, at => {
    levels[jumps.count(jump => jump <= F64(at) / F64(length - 1))] + noise_level * rng.normal()
  })
}

test "each jump comes at its typical time, and every offset there is the true one" (seed: u32) {
  var rng = random.new(seed)
  count = 1 + rng.below(3)
  levels = List.filled_by(count + 1, at => F64(at % 2) + 0.3 * rng.float())
  jumps = List.filled_by(3 + 2 * rng.below(3), _ => {
    List.filled_by(count, at => (F64(at) + 0.25 + 0.5 * rng.float()) / F64(count))
  })

  noise_level = [0.0, 0.01][rng.below(2)]
  recordings = jumps.map(times => {
    single("{rng.below(100)} {times}", stairs(edit rng, levels, times, noise_level))
  })

  shape = average(recordings, Options { steps: [none, 60, 300][rng.below(3)] })
  var step = 0
  for at in 0..count {
    halfway = (levels[at] + levels[at + 1]) / 2.0
    while (shape.curve[0][step] > halfway) == (levels[at] > halfway) { step += 1 }

    // Time is known to a sample or two, and the curve has it to a step or two.
    typical = jumps.map(times => times[at]).sorted()[jumps.size / 2]
    expect shape.times[step].is_near(typical, 0.03)
    expect (F64(step) / F64(shape.times.size - 1)).is_near(typical, 0.05)
    for number, report in shape.reports {
      expect report.offsets[step].is_near(jumps[number][at] - typical, 0.03)
    }
  }
}

import typicalshape { Direction, Options, Recording, average }
import ./helpers { bump, marked, single }

fn three_on_time_and(odd_center: F64) -> List<Recording> {
  [
    single("a", bump(81, 0.5)),
    single("b", bump(101, 0.5)),
    single("c", bump(121, 0.5)),
    single("odd", bump(101, odd_center)),
  ]
}

test "the recording whose peak is off time slips, and the others don't" {
  (center, direction) = each((0.3, Direction.early), (0.7, Direction.late))
  reports = average(three_on_time_and(center)).reports
  expect reports[..3].all(report => report.slips.is_empty())

  [slip] = reports[3].slips else panic("there should be one slip")
  expect slip.direction == direction and slip.amount.is_near(0.2, 0.02)
  expect F64(slip.from.sample) < 100.0 * center < F64(slip.to.sample)
}

test "a recording that's slower throughout is longer, but not late" {
  recordings = [single("a", bump(51, 0.5)), single("b", bump(51, 0.5)), single("c", bump(151, 0.5))]
  reports = average(recordings).reports
  expect reports.map(report => report.relative_duration) == [1.0, 1.0, 3.0]
  expect reports.all(report => report.slips.is_empty())
}

test "flat recordings of any length are on time" {
  recordings = [20, 55, 300].map(length => single("{length}", List.filled(length, 7.0)))
  expect average(recordings).reports.all(report => report.slips.is_empty())
}

// Only the landmarks tell these apart. The last is a quarter of its duration behind.
fn one_late_mark() -> List<Recording> {
  flat = List.filled(9, 0.0)
  [marked("a", flat, [("go", 2)]), marked("b", flat, [("go", 2)]), marked("c", flat, [("go", 4)])]
}

test "the offset at a landmark comes from the samples that were marked" {
  shape = average(one_late_mark())
  go = shape.landmarks["go"]
  expect shape.times[go] == 0.25
  expect shape.reports.map(report => report.offsets[go]) == [0.0, 0.0, 0.25]
}

test "an offset of just the tolerance isn't a slip" {
  expect average(one_late_mark(), Options { timing_tolerance: 0.25 }).reports[2].slips.is_empty()
  expect average(one_late_mark(), Options { timing_tolerance: 0.24 }).reports[2].slips.size == 1
}

import typicalshape { Amount, ChannelOptions, Options, Recording, average }
import ./helpers { marked, single }

fn refusal(recordings: [Recording], options: Options = Options {}) -> Text {
  _ = average(recordings, options) catch problem { return "{problem}" }
  "accepted"
}

fn after_a_good_one(channels: List<List<F64>>) -> Text {
  refusal([
    Recording { name: "a", channels: [[1.0, 2.0], [3.0, 4.0]] },
    Recording { name: "b", channels },
  ])
}

expect refusal([]) == "there are no recordings to average"

test "a recording of the wrong form is rejected by name" {
  expect after_a_good_one([]) == `recording "b" has no channels`
  expect after_a_good_one([[1.0, 2.0]])
    == `recording "b" has 1 channel, but the first recording has 2`
  expect after_a_good_one([[1.0, 2.0], [1.0]]) == `recording "b" has channels of different lengths`
  expect after_a_good_one([[1.0], [1.0]]) == `recording "b" has fewer than 2 samples`
  expect after_a_good_one([[], []]) == `recording "b" has fewer than 2 samples`
}

test "two recordings can't share a name" {
  twin = single("a", [1.0, 2.0])
  expect refusal([twin, twin]) == `recording "a" has the same name as another`
}

test "a value that would spoil the cost is rejected" {
  value = each(F64.nan(), F64.infinity(), -1.1e90)
  expect after_a_good_one([[1.0, 2.0, 3.0], [1.0, 2.0, value]])
    == `recording "b" has a value that isn't a number from -1e90 to 1e90, at sample 2 of channel 1`
}

test "the largest values and weights give a finite cost" {
  recordings = [single("a", List.filled(50, 1e90)), single("b", List.filled(70, -1e90))]
  shape = average(recordings, Options { channels: [ChannelOptions { weight: 1e90 }] })
  expect shape.costs.all(cost => cost.is_finite())
  expect Amount.of(each(1.1e90, -1.0, F64.nan())) is none
}

test "options for channels have to match the recordings" {
  options = Options { channels: [ChannelOptions {}, ChannelOptions {}] }
  expect refusal([single("a", [1.0, 2.0])], options)
    == "the options describe 2 channels, but the recordings have 1"
}

test "a landmark has to be on one sample of its recording" {
  expect refusal([marked("a", [1.0, 2.0], [("top", each(-1, 2, Int.max_value()))])])
    == `recording "a" has the landmark "top" outside its samples`
  expect refusal([marked("a", [1.0, 2.0], [("top", 0), ("top", 1)])])
    == `recording "a" marks "top" more than once`
}

// A recording that marks the landmarks in the order given.
fn ordered(name: Str, landmarks: Str) -> Recording {
  var marks = List<(Str, Int)>()
  for landmark in landmarks.words() { marks.push((landmark, marks.size)) }
  marked(name, List.filled(8, 0.0), marks)
}

test "a conflict names every recording on each side, and no bystander" {
  recordings = [
    ordered("a", "lift top drop"),
    ordered("b", "lift drop top"),
    ordered("c", "top drop"),
    ordered("d", "lift top"),
  ]

  expect refusal(recordings)
    == `landmarks come in conflicting orders: "top" is before "drop" in "a", "c"; `
      + `"drop" is before "top" in "b"`
}

test "a conflict leaves out the landmarks that only lie in between" {
  expect refusal([ordered("a", "p q r s"), ordered("b", "s t p")])
    == `landmarks come in conflicting orders: "p" is before "s" in "a"; "s" is before "p" in "b"`
}

test "three recordings can conflict though no two do" {
  expect refusal([ordered("a", "x y"), ordered("b", "y z"), ordered("c", "z x")])
    == `landmarks come in conflicting orders: "x" is before "y" in "a"; `
      + `"y" is before "z" in "b"; "z" is before "x" in "c"`
}

test "landmarks on the same sample conflict with neither order" {
  tied = marked("tied", [0.0, 1.0, 0.0], [("x", 1), ("y", 1)])
  expect refusal([tied, ordered("a", each("x y", "y x"))]) == "accepted"
}

test "any floats are either refused or give finite results" (first: List<F64>, second: List<F64>) {
  is_usable = first.size >= 2 and second.size >= 2 and (first + second).all(x => -1e90 <= x <= 1e90)
  options = Options { channels: [ChannelOptions { even_out: each(false, true) }] }
  shape = average([single("a", first), single("b", second)], options) catch _ {
    expect not is_usable
    return
  }

  numbers = shape.curve[0] + shape.band.low[0] + shape.band.high[0] + shape.costs + shape.times
  expect is_usable and numbers.all(x => x.is_finite())
  expect shape.reports.all(
    report => (report.relative_sizes + report.offsets + report.scores).all(x => x.is_finite())
  )
}

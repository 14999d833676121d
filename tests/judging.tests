import random
import typicalshape {
  ChannelOptions, Norm, Options, Pair, Problem, Recording, Report, Side, average,
}
import ./generators { random_input, random_recording }
import ./helpers { are_near, evening, is_finite, marked, single, twice }

fn low_and_high() -> List<Recording> {
  [single("low", [0.0, 4.0, 8.0, 4.0, 0.0]), single("high", [0.0, 6.0, 12.0, 6.0, 0.0])]
}

// Each test runs with the norm as it's made, and again after it has been saved and loaded.
fn norm_of(recordings: [Recording], options: Options = Options {}) -> Norm {
  norm = average(recordings, options).norm
  if each(false, true) { Norm.load(norm.text()) } else { norm }
}

// Each excursion's channel, side, first and last samples, and excess.
fn outside(report: Report) -> List<(Int, Side, Int, Int, F64)> {
  report.excursions.map(it => (it.channel, it.side, it.from.sample, it.to.sample, it.excess))
}

fn refusal(norm: Norm, recording: Recording) -> Text {
  _ = norm.judge(recording) catch problem { return "{problem}" }
  "accepted"
}

test "a norm has its shape's curve, band, times and landmarks" {
  shape = average([
    marked("a", [0.0, 4.0, 8.0, 4.0, 0.0], [("top", 2)]),
    marked("b", [0.0, 0.0, 6.0, 12.0, 6.0, 0.0], [("up", 2), ("top", 3)]),
  ])

  norm = shape.norm
  expect norm.curve == shape.curve and norm.band == shape.band
  expect norm.times == shape.times and norm.landmarks == shape.landmarks
}

test "a shallow recording is below a band that it didn't widen" {
  norm = norm_of(low_and_high(), Options { max_shift: 0 })
  expect are_near(low_and_high().map(it => norm.judge(it).score), [0.3873, 0.3873], 1e-4)

  report = norm.judge(single("new", [0.0, 2.0, 4.0, 2.0, 0.0]))
  expect report.name == "new" and report.cost == 54.0 and report.score.is_near(1.1619, 1e-4)
  expect report.relative_sizes == [0.4] and report.slips.is_empty()
  expect outside(report) == [(0, :below, 1, 3, 2.0)]
}

test "a recording is evened to the norm's lowest and highest, and scored as recorded" {
  norm = norm_of(low_and_high(), evening())
  expect norm.curve == [[0.0, 5.0, 10.0, 5.0, 0.0]]
  expect norm.band.high == [[0.5, 7.0, 14.0, 7.0, 0.5]]

  report = norm.judge(single("new", [20.0, 22.0, 24.0, 22.0, 20.0]))
  expect report.cost == 0.0 and report.slips.is_empty() and report.relative_sizes == [0.4]
  expect report.score.is_near(25.9104, 1e-4) and outside(report) == [(0, :above, 0, 4, 19.5)]
}

test "a flat recording isn't evened" {
  report = norm_of(low_and_high(), evening()).judge(single("new", List.filled(5, 1.0)))
  expect report.cost == 1.0 + 16.0 + 81.0 + 16.0 + 1.0 and report.relative_sizes == [0.0]
}

test "lateness is a slip, and adds nothing to the score" {
  norm = norm_of(twice(single("", [0.0, 0.0, 5.0, 10.0, 5.0, 0.0, 0.0, 0.0, 0.0])))
  report = norm.judge(single("new", [0.0, 0.0, 0.0, 0.0, 0.0, 5.0, 10.0, 5.0, 0.0]))
  expect report.cost == 0.0 and report.score == 0.0 and report.excursions.is_empty()
  expect report.slips.map(slip => (slip.direction, slip.amount)) == [(:late, 0.375)]
}

test "the samples that share a step share its part in the score" {
  norm = norm_of(twice(single("", [0.0, 10.0, 0.0])))
  report = norm.judge(single("new", [0.0, 9.0, 12.0, 0.0]))
  expect report.alignment.map(pair => pair.step) == [0, 1, 1, 2]
  expect report.cost == 5.0 and report.score.is_near(1.8257, 1e-4)
  expect report.relative_duration == 1.5 and report.relative_sizes == [1.2]
  expect outside(report) == [(0, :below, 1, 1, 0.5), (0, :above, 2, 2, 1.5)]
}

test "a recording with fewer samples than there are steps leaves the band" {
  norm = norm_of(twice(single("", [0.0, 5.0, 10.0, 5.0, 0.0])))
  report = norm.judge(single("new", [0.0, 10.0, 0.0]))
  expect report.cost == 50.0 and report.score.is_near(6.3246, 1e-4)
  expect report.relative_duration == 0.5 and report.excursions.map(it => it.excess).max() == 4.5
}

test "a recording that scores under 1 can have an excursion" {
  norm = norm_of(twice(single("", [0.0, 10.0, 0.0, 0.0, 0.0])))
  report = norm.judge(single("new", [0.0, 11.0, 0.0, 0.0, 0.0]))
  expect report.score.is_near(0.8944, 1e-4) and outside(report) == [(0, :above, 1, 1, 0.5)]
}

test "a channel that's constant in the norm swamps the score, unless it has a min_tolerance" {
  recordings = twice(Recording { name: "", channels: [[0.0, 10.0, 0.0], [0.0, 0.0, 0.0]] })
  nudged = Recording { name: "new", channels: [[0.0, 10.0, 0.0], [0.0, 0.001, 0.0]] }
  swamped = norm_of(recordings).judge(nudged)
  expect swamped.scores[0] == 0.0 and swamped.scores[1].is_near(5.7735e89, 1e85)

  channels: List<ChannelOptions> = [ChannelOptions {}, ChannelOptions { min_tolerance: 0.01 }]
  report = norm_of(recordings, Options { channels }).judge(nudged)
  expect are_near(report.scores, [0.0, 0.0577], 1e-4) and report.excursions.is_empty()
}

test "a channel with no weight has a score and excursions, but no cost" {
  recordings = [
    Recording { name: "a", channels: [[0.0, 4.0, 8.0, 4.0, 0.0], List.filled(5, 1.0)] },
    Recording { name: "b", channels: [[0.0, 6.0, 12.0, 6.0, 0.0], List.filled(5, 3.0)] },
  ]

  channels: List<ChannelOptions> = [ChannelOptions {}, ChannelOptions { weight: 0.0 }]
  norm = norm_of(recordings, Options { channels })
  peak: List<F64> = [0.0, 5.0, 10.0, 5.0, 0.0]
  report = norm.judge(Recording { name: "new", channels: [peak, List.filled(5, 8.0)] })
  expect report.cost == 0.0 and report.scores == [0.0, 3.0] and report.score == 3.0
  expect report.relative_sizes == [1.0, 1.0] and outside(report) == [(1, :above, 0, 4, 4.0)]
  expect refusal(norm, single("new", peak)) == `recording "new" has 1 channel, but the norm has 2`
}

test "against a flat norm, any movement is as large and as far out as can be" {
  norm = norm_of(twice(single("", [2.0, 2.0, 2.0])), evening())
  flat = norm.judge(single("new", [2.0, 2.0, 2.0]))
  expect flat.score == 0.0 and flat.relative_sizes == [1.0]

  report = norm.judge(single("new", [2.0, 3.0, 2.0]))
  expect report.cost == 1.0 and report.score.is_near(5.7735e89, 1e85)
  expect report.relative_sizes == [1e90] and outside(report) == [(0, :above, 1, 1, 1.0)]
}

test "a size or a distance that would overflow is 1e90" {
  norm = norm_of(twice(single("", [0.0, each(1e-10, 1e-300)])))
  report = norm.judge(single("new", [-1e90, 1e90]))
  expect report.relative_sizes == [1e90] and report.score == 1e90
}

fn peak_with(marks: [(Str, Int)]) -> Recording { marked("new", [0.0, 5.0, 10.0, 5.0, 0.0], marks) }

fn up_then_top() -> Norm {
  norm_of([
    Recording { ..peak_with([("up", 1)]), name: "a" },
    Recording { ..peak_with([("top", 2)]), name: "b" },
  ])
}

test "a recording may mark any of the norm's landmarks, or none" {
  norm = up_then_top()
  expect norm.judge(peak_with([])).cost == 0.0
  expect norm.judge(peak_with([("top", 3)])).alignment.has(Pair { sample: 3, step: 2 })

  both = norm.judge(peak_with([("top", 2), ("up", 2)])).alignment
  expect both.filter(pair => pair.sample == 2).map(pair => pair.step) == [1, 2]
}

test "landmarks that are in the opposite order, or unknown, are refused by name" {
  expect refusal(up_then_top(), peak_with([("top", 1), ("up", 3)]))
    == `recording "new" has "top" before "up", but the norm has them the other way round`
  expect refusal(up_then_top(), peak_with([("heel", 0)]))
    == `recording "new" marks "heel", which the norm doesn't have`
}

test "landmarks at one step conflict with neither order" {
  norm = norm_of(twice(peak_with([("x", 2), ("y", 2)])))
  (first, second) = each(("x", "y"), ("y", "x"))
  alignment = norm.judge(peak_with([(first, 1), (second, 3)])).alignment
  expect alignment.filter(pair => pair.step == 2).map(pair => pair.sample) == [1, 2, 3]
}

test "a recording with a flaw is refused as in averaging, but any name will do" {
  norm = up_then_top()
  expect refusal(norm, Recording { name: "new", channels: [] }) == `recording "new" has no channels`
  expect refusal(norm, single("new", [1.0])) == `recording "new" has fewer than 2 samples`
  expect refusal(norm, single("new", [1.0, F64.nan()])).contains("isn't a number")
  expect refusal(norm, peak_with([("top", 5)])).contains("outside its samples")
  expect refusal(norm, peak_with([("top", 1), ("top", 2)])).contains("more than once")
  expect refusal(norm, single(each("a", ""), [1.0, 2.0])) == "accepted"
}

test "judging a recording that was averaged gives just the report that it had" (seed: u32) {
  var rng = random.new(seed)
  (recordings, options) = random_input(edit rng)
  shape = average(recordings, options)
  expect recordings.map(recording => shape.norm.judge(recording)) == shape.reports
}

test "a recording is refused just when a landmark is unknown, or two are reversed" (seed: u32) {
  var rng = random.new(seed)
  (recordings, options) = random_input(edit rng)
  norm = average(recordings, options).norm
  var recording = random_recording(edit rng, "new", norm.curve.size, 1.0)
  for edit landmark in recording.landmarks {
    landmark.sample = rng.below(recording.channels[0].size)
  }

  var faults = List<Problem>()
  for a in recording.landmarks {
    step = norm.landmarks.get(a.name) else {
      faults.push(:bad_recording("new", :unknown_landmark(a.name)))
      continue
    }

    for b in recording.landmarks {
      if a.sample < b.sample and norm.landmarks.get(b.name) is some(other) and other < step {
        faults.push(:bad_recording("new", :reversed_landmarks(a.name, b.name)))
      }
    }
  }

  _ = norm.judge(recording) catch problem {
    expect faults.has(problem)
    return
  }

  expect faults.is_empty()
}

test "any floats are either refused or judged with finite results" (
  first: List<F64>,
  second: List<F64>,
) {
  options = Options { channels: [ChannelOptions { even_out: each(false, true) }] }
  shape = average([single("a", first)], options) catch _ { return }
  expect Norm.load(shape.norm.text()) == shape.norm
  is_usable = second.size >= 2 and second.all(x => -1e90 <= x <= 1e90)
  report = shape.norm.judge(single("b", second)) catch _ {
    expect not is_usable
    return
  }

  expect is_usable and is_finite(report)
}

import typicalshape { ChannelOptions, LeftOut, Options, Recording, Shape, average }
import ./helpers { are_near, evening, marked, single }

const skipping = Options { skip_bad: true }

fn reported(shape: Shape) -> List<Text> { shape.reports.map(report => report.name) }

fn listed(shape: Shape) -> List<Text> {
  shape.left_out.map(it => "{it.position}: {it.name} {it.reason}")
}

fn describing(channel_count: Size) -> Options {
  Options { ..skipping, channels: List.filled(channel_count, ChannelOptions {}) }
}

fn with_channels(name: Str, count: Size) -> Recording {
  Recording { name, channels: List.filled(count, [0.0, 1.0, 0.0]) }
}

fn lost() -> Recording { single("lost", [0.0, 9.0, 0.0]) }

fn whole(name: Str) -> Recording {
  Recording { name, channels: [[0.0, 5.0, 0.0], [1.0, 2.0, 3.0]] }
}

test "a recording with a gap is left out, and the rest are averaged" {
  a = single("a", [0.0, 4.0, 8.0, 4.0, 0.0])
  gap = single("gap", [0.0, F64.nan(), 9.0, 4.0, 0.0])
  b = single("b", [0.0, 6.0, 12.0, 6.0, 0.0])
  options = Options { max_shift: 0, skip_bad: true }
  shape = average([a, gap, b], options)
  expect shape.curve == [[0.0, 5.0, 10.0, 5.0, 0.0]]
  expect reported(shape) == ["a", "b"]
  expect shape.left_out == [LeftOut { position: 1, name: "gap", reason: :bad_value(0, 1) }]

  expect average([a, gap, b], Options { max_shift: 0 }) fails :bad_recording(
    "gap",
    :bad_value(0, 1),
  )
  expect average([a, b], Options { ..options, skip_bad: each(true, false) }).left_out.is_empty()
}

test "one that's left out counts toward neither the steps nor the landmarks" {
  far = marked("far", [0.0, 0.0, 0.0, 10.0, 0.0, 0.0, 0.0], [("top", 9)])
  shape = average([single("stub", [7.0]), single("a", [0.0, 10.0, 0.0]), far], skipping)
  expect shape.curve == [[0.0, 10.0, 0.0]] and shape.landmarks.is_empty()
  expect shape.left_out == [
    LeftOut { position: 0, name: "stub", reason: :too_short },
    LeftOut { position: 2, name: "far", reason: :landmark_outside("top") },
  ]
}

test "the commonest number of channels is the right one" {
  shape = average([lost(), whole("a"), whole("b")], skipping)
  expect shape.curve == [[0.0, 5.0, 0.0], [1.0, 2.0, 3.0]]
  expect shape.left_out
    == [LeftOut { position: 0, name: "lost", reason: :channels_unlike_kept(1, 2) }]
  expect listed(shape) == ["0: lost has 1 channel, but the kept recordings have 2"]
}

test "the number of channels that the options describe outranks the commonest" {
  shape = average([lost(), whole("a"), whole("b")], describing(1))
  expect shape.curve == [[0.0, 9.0, 0.0]]
  expect listed(shape) == [
    "1: a has 2 channels, but the kept recordings have 1",
    "2: b has 2 channels, but the kept recordings have 1",
  ]
}

test "a tie in the number of channels goes to the earliest of those tied" {
  shape = average([lost(), whole("a")], skipping)
  expect shape.curve == [[0.0, 9.0, 0.0]] and shape.left_out.map(it => it.name) == ["a"]
  expect average([whole("a"), lost()], skipping).left_out.map(it => it.name) == ["lost"]

  // The first of all isn't among those tied, and 1 is the first to come twice.
  counts = [3, 2, 1, 1, 2]
  recordings = List.filled_by(counts.size, at => with_channels("{at}", counts[at]))
  expect reported(average(recordings, skipping)) == ["1", "4"]
}

test "a repeated name counts toward the number of channels, and a flawed recording doesn't" {
  expect listed(average([lost(), whole("a"), whole("a")], skipping)) == [
    "0: lost has 1 channel, but the kept recordings have 2",
    "2: a has the same name as another",
  ]
  expect reported(average([single("x", [7.0]), single("y", [7.0]), whole("a"), lost()], skipping))
    == ["a"]
}

test "of several with one name, the first that's otherwise fine is kept" {
  recordings = [F64.infinity(), 10.0, 20.0].map(top => single("a", [0.0, top, 0.0]))
  shape = average(recordings, skipping)
  expect shape.curve == [[0.0, 10.0, 0.0]] and reported(shape) == ["a"]
  expect shape.left_out == [
    LeftOut { position: 0, name: "a", reason: :bad_value(0, 1) },
    LeftOut { position: 2, name: "a", reason: :repeated_name },
  ]

  expect reported(average([lost(), whole("lost"), whole("b")], skipping)) == ["lost", "b"]
}

test "one that's left out counts toward neither the evening out nor the norm" {
  a = single("a", [0.0, 5.0, 10.0, 5.0, 0.0])
  b = single("b", [0.0, 10.0, 20.0, 10.0, 0.0])
  twice = marked("twice", [0.0, 1000.0, 0.0], [("top", 0), ("top", 1)])
  shape = average([a, b, twice], Options { ..evening(), skip_bad: true })
  expect are_near(shape.curve[0], [0.0, 7.5, 15.0, 7.5, 0.0])
  expect shape.reports.map(report => report.relative_sizes[0].to_fixed(3)) == ["0.667", "1.333"]
  expect listed(shape) == [`2: twice marks "top" more than once`]
  expect shape.norm.text() == average([a, b], evening()).norm.text()
  expect shape.norm.judge(marked("new", [0.0, 9.0, 0.0], [("top", 1)])) fails :bad_recording(
    "new",
    :unknown_landmark("top"),
  )
}

test "if none is left, the call is refused as it is with the option off" {
  skip_bad = each(true, false)
  recordings = [single("stub", [7.0]), single("gap", [F64.nan(), F64.nan()])]
  expect average(recordings, Options { skip_bad }) fails :bad_recording("stub", :too_short)
  expect average([], Options { skip_bad }) fails :no_recordings
  expect average([lost()], Options { ..describing(2), skip_bad }) fails :channel_options(2, 1)
  expect average([lost(), whole("a")], Options { ..describing(3), skip_bad }) fails :bad_recording(
    "a",
    :channel_count(2, 1),
  )
}

test "a conflict among the kept recordings refuses the call, and others take no part in one" {
  a = marked("a", [0.0, 1.0], [("x", 0), ("y", 1)])
  b = marked("b", [0.0, 1.0], [("y", 0), ("x", 1)])
  gap = Recording { ..b, name: "gap", channels: [[0.0, F64.nan()]] }
  expect reported(average([a, gap], skipping)) == ["a"]

  refusal = ("{average([a, gap, b], skipping).curve}") catch problem { "{problem}" }
  expect refusal
    == `landmarks come in conflicting orders: "x" is before "y" in "a"; "y" is before "x" in "b"`
}

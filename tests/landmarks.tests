import typicalshape { Options, Pair, Recording, Shape, average }
import ./helpers { bump, marked, single }

fn joins_landmarks(shape: Shape, recordings: [Recording]) -> Bool {
  for at, recording in recordings {
    for landmark in recording.landmarks {
      pair = Pair { sample: landmark.sample, step: shape.landmarks[landmark.name] }
      if not shape.reports[at].alignment.has(pair) { return false }
    }
  }

  true
}

test "landmarks meet even where the values say otherwise" {
  twin_peaks: List<F64> = [0.0, 5.0, 0.0, 0.0, 0.0, 5.0, 0.0]
  recordings = [marked("a", twin_peaks, [("hit", 1)]), marked("b", twin_peaks, [("hit", 5)])]
  shape = average(recordings)
  expect joins_landmarks(shape, recordings)
  expect shape.curve[0][shape.landmarks["hit"]] == 5.0
  expect shape.reports.sum(report => report.cost) > 0.0
}

test "one misplaced mark lowers a peak, and only its own recording slips" {
  samples: List<F64> = [0.0, 9.0, 0.0, 0.0, 0.0, 0.0, 0.0]
  shape = average([("a", 1), ("b", 1), ("c", 5)].map(((name, at)) => marked(name, samples, [
    ("top", at),
  ])))
  expect shape.curve == [[0.0, 6.0, 0.0, 0.0, 0.0, 0.0, 0.0]] and shape.landmarks["top"] == 1
  expect shape.reports.map(report => report.cost) == [9.0, 9.0, 117.0]
  expect shape.reports.map(report => report.slips.map(it => (it.direction, it.amount.to_fixed(3))))
    == [[], [], [(:late, "0.667")]]
}

test "landmarks may be listed in any order, and come back in order of time" {
  shape = average([marked("a", bump(11, 0.5), [("end", 10), ("start", 0), ("top", 5)])])
  expect shape.landmarks.map((name, step) => "{name} {step}") == ["start 0", "top 5", "end 10"]
}

test "a landmark that one recording marks lands on the feature that all have" {
  recordings = [
    single("a", bump(101, 0.4)),
    single("b", bump(101, 0.45)),
    marked("c", bump(101, 0.75), [("top", 75)]),
  ]

  shape = average(recordings)
  expect shape.curve[0][shape.landmarks["top"]] > 0.99
}

test "recordings that mark different landmarks each put theirs on the right feature" {
  recordings = [
    marked("a", bump(101, 0.3), [("top", 30)]),
    marked("b", bump(101, 0.7), [("half way up", 63)]),
  ]

  shape = average(recordings)
  expect shape.landmarks.keys() == ["half way up", "top"]
  expect shape.curve[0][shape.landmarks["top"]] > 0.99
  expect shape.curve[0][shape.landmarks["half way up"]].is_near(0.47, 0.1)
}

test "landmarks keep their order when their usual places are the other way round" {
  flat = List.filled(21, 0.0)
  recordings = [
    marked("a", flat, [("x", 2), ("y", 3)]),
    marked("b", flat, [("z", 1), ("x", 18), ("w", 20)]),
    marked("c", flat, [("x", 19)]),
  ]

  shape = average(recordings)
  expect joins_landmarks(shape, recordings) and shape.landmarks["x"] <= shape.landmarks["y"]
}

test "there can be more landmarks than steps" {
  recordings = [marked("a", bump(9, 0.5), [("p", 1), ("q", 2), ("r", 3), ("s", 7)])]
  expect joins_landmarks(average(recordings, Options { steps: 2 }), recordings)
}

test "a landmark's step is at its typical time" {
  recordings = [
    marked("a", bump(101, 0.3), [("top", 30)]),
    marked("b", bump(101, 0.7), [("top", 70)]),
  ]
  expect average(recordings).landmarks["top"] == 50
}

// Rests until the onset, and then rises and falls.
fn movement(name: Str, onset: Size) -> Recording {
  samples = List.filled_by(101, at => F64(min(max(at - onset, 0), 100 - at)) / F64(100 - onset))
  marked(name, samples, [("onset", onset)])
}

test "a landmark that one recording has at its very start is at its typical time too" {
  recordings = [movement("trimmed", 0)] + ["a", "b", "c", "d"].map(name => movement(name, 30))
  shape = average(recordings, Options { steps: 51 })
  expect shape.landmarks["onset"] == 15 and shape.reports[0].offsets[15] == -0.3
}

// Rises, holds, and falls.
fn lift(name: Str, up: Size, down: Size) -> Recording {
  samples =
    List.filled_by(101, at => min(1.0, min(F64(at) / F64(up), F64(100 - at) / F64(100 - down))))
  marked(name, samples, [("up", up), ("down", down)])
}

test "so are two landmarks that one recording has on the same sample" {
  recordings = [lift("no hold", 50, 50)] + ["a", "b", "c", "d"].map(name => lift(name, 20, 80))
  shape = average(recordings, Options { steps: 51 })
  expect shape.landmarks.values() == [10, 40]
}

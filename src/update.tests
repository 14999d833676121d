test "a top at a nearby step counts only if the peak is shared, and there's none at its own" {
  (is_shared, between, expected) =
    each((true, 1.0, 5.0), (false, 1.0, 3.0), (true, 0.0, 3.0), (false, 0.0, 3.0))
  curve = Series([[0.0, 5.0, 0.0, 0.0, 0.0]])
  tracks =
    [curve, Series([[0.0, 1.0, between, 5.0, 0.0]])].map(series => Track { series, anchors: [] })
  even = List.filled_by(5, at => Pair { sample: at, step: at })
  fit = Fit { curve, paths: [even, even], costs: [0.0, 41.0 + between] }
  peak = Peak { at: 1, channel: 0, turn: :peak, is_shared }
  expect updated(tracks, fit, [peak], Options {}).channels[0][1] == expected
}

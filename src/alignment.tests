import random

fn single(values: List<F64>) -> Series { Series([values]) }

fn as_tuples(pairs: [Pair]) -> List<(Int, Int)> { pairs.map(pair => (pair.sample, pair.step)) }

fn unweighted() -> Warping { Warping { weights: [1.0] } }

test "a peak is matched with the curve's peak" {
  pairs = align(single([0.0, 0.0, 0.0, 5.0, 1.0]), single([0.0, 5.0, 1.0, 1.0]), [], unweighted())
  expect as_tuples(pairs) == [(0, 0), (1, 0), (2, 0), (3, 1), (4, 2), (4, 3)]
}

test "an anchor is kept even where it costs more" {
  peak = single([0.0, 5.0, 0.0])
  pairs = align(peak, peak, [Pair { sample: 1, step: 2 }], unweighted())
  expect as_tuples(pairs) == [(0, 0), (1, 1), (1, 2), (2, 2)]
  expect cost(pairs, peak.channels, peak.channels, [1.0]) == 25.0
}

test "flat series are paced evenly" {
  pairs = align(single(List.filled(31, 2.0)), single(List.filled(11, 2.0)), [], unweighted())
  expect pairs.all(pair => (pair.sample - 3 * pair.step).abs() <= 1)
}

// Whether the pair is within max_shift of even pacing between the stops on either side of it.
fn is_allowed(pair: Pair, stops: [Pair], max_shift: Size?) -> Bool {
  for at in 1..stops.size {
    (from, to) = (stops[at - 1], stops[at])
    if not (from.sample <= pair.sample <= to.sample and from.step <= pair.step <= to.step) {
      continue
    }

    shift = max_shift else return true
    (samples, steps) = (to.sample - from.sample, to.step - from.step)
    drift = ((pair.step - from.step) * samples - (pair.sample - from.sample) * steps).abs()
    if drift <= shift * samples or 2 * drift <= max(samples, steps) { return true }
  }

  false
}

// The textbook table, with one cell for each pair. A path can't get by an anchor without meeting
// it.
fn least_cost(recording: Series, curve: Series, stops: [Pair], warping: Warping) -> F64 {
  var totals = List.filled(recording.length, List.filled(curve.length, F64.infinity()))
  for sample in 0..recording.length {
    for step in 0..curve.length {
      if not is_allowed(Pair { sample, step }, stops, warping.max_shift) { continue }
      var best = if sample == 0 and step == 0 { 0.0 } else { F64.infinity() }
      if sample > 0 { best = min(best, totals[sample - 1][step]) }
      if step > 0 { best = min(best, totals[sample][step - 1]) }
      skips_stop = stops.any(stop => {
        (stop.sample + 1 == sample and stop.step == step)
          or (stop.sample == sample and stop.step + 1 == step)
      })

      if sample > 0 and step > 0 and not skips_stop {
        best = min(best, totals[sample - 1][step - 1])
      }

      for channel, weight in warping.weights {
        best += weight
          * (recording.channels[channel][sample] - curve.channels[channel][step]).powi(2)
      }

      totals[sample][step] = best
    }
  }

  totals[recording.length - 1][curve.length - 1]
}

// Small whole numbers add up exactly in any order, and often tie.
fn random_series(edit rng: random.Rng, channels: Size, length: Size) -> Series {
  Series(List.filled_by(channels, _ => List.filled_by(length, _ => F64(rng.below(5)))))
}

test "an alignment costs the least that the textbook table finds" (seed: u32) {
  var rng = random.new(seed)
  for longest in [2, 4, 8, 40] {
    channels = 1 + rng.below(3)
    recording = random_series(edit rng, channels, 1 + rng.below(longest))
    curve = random_series(edit rng, channels, 1 + rng.below(longest))
    warping = Warping {
      weights: List.filled_by(channels, _ => F64(rng.below(3))),
      max_shift: if rng.chance(0.5) { Size(rng.below(4)) } else { none },
    }

    count = rng.below(4)
    samples = List.filled_by(count, _ => rng.below(recording.length)).sorted()
    steps = List.filled_by(count, _ => rng.below(curve.length)).sorted()
    anchors = List.filled_by(count, at => Pair { sample: samples[at], step: steps[at] })
    end = Pair { sample: recording.length - 1, step: curve.length - 1 }
    stops = [Pair { sample: 0, step: 0 }] + anchors + [end]

    pairs = align(recording, curve, anchors, warping)
    expect pairs.all(pair => is_allowed(pair, stops, warping.max_shift))
    expect cost(pairs, recording.channels, curve.channels, warping.weights)
      == least_cost(recording, curve, stops, warping)
  }
}

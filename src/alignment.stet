// Aligns one recording with a curve.

import ./path { Pair, is_path, runs_forward }
import ./routes { Move, Routes, Warping }
import ./series { Series, value_at }

// Returns the cheapest path that passes through the anchors, which have to be in order.
pub fn align(recording: Series, curve: Series, anchors: [Pair], warping: Warping) -> List<Pair> {
  claim is_path(result, recording.length, curve.length)
  claim every anchor in anchors { result.has(anchor) }

  var pairs: List<Pair> = [Pair { sample: 0, step: 0 }]
  for anchor in anchors {
    invariant pairs.size > 0 and pairs[0] == Pair { sample: 0, step: 0 } and runs_forward(pairs)

    extend_to(edit pairs, anchor, recording, curve, warping)
  }

  end = Pair { sample: recording.length - 1, step: curve.length - 1 }
  extend_to(edit pairs, end, recording, curve, warping)
  pairs
}

// The sum, over the pairs and the channels, of the weighted squared differences.
pub fn cost(pairs: [Pair], recording: [List<F64>], curve: [List<F64>], weights: [F64]) -> F64 {
  claim identical(result, weighted_squares(pairs, recording, curve, weights).sum())

  var total = 0.0
  for channel, weight in weights {
    invariant identical(total, weighted_squares(pairs, recording, curve, weights[..channel]).sum())

    for at, pair in pairs {
      invariant identical(
        total,
        (
          weighted_squares(pairs, recording, curve, weights[..channel])
            + channel_squares(pairs[..at], recording, curve, channel, weight)
        ).sum(),
      )

      difference = recording[channel][pair.sample] - curve[channel][pair.step]
      total += weight * (difference * difference)
    }
  }

  total
}

// The terms of the cost: one for each channel and each pair.
pub spec fn weighted_squares(
  pairs: [Pair],
  recording: [List<F64>],
  curve: [List<F64>],
  weights: [F64],
) -> [F64] {
  weight = weights.last() else return []
  channel = weights.size - 1
  weighted_squares(pairs, recording, curve, weights[..channel])
    + channel_squares(pairs, recording, curve, channel, weight)
}

spec fn channel_squares(
  pairs: [Pair],
  recording: [List<F64>],
  curve: [List<F64>],
  channel: Int,
  weight: F64,
) -> [F64] {
  pairs.map(pair => {
    weight * square(value_at(recording, channel, pair.sample) - value_at(curve, channel, pair.step))
  })
}

spec fn square(x: F64) -> F64 { x * x }

fn extend_to(edit pairs: List<Pair>, to: Pair, recording: Series, curve: Series, warping: Warping) {
  require pairs.size > 0, pairs[pairs.size - 1].leads_to(to)
  claim (old pairs).is_prefix_of(pairs) and pairs[pairs.size - 1] == to
  claim if runs_forward(old pairs) { runs_forward(pairs) }

  var at = pairs[pairs.size - 1]
  routes = Routes(recording, curve, at, to, warping)
  while at != to {
    invariant (old pairs).is_prefix_of(pairs) and pairs[pairs.size - 1] == at and at.leads_to(to)
    decreases to.sample - at.sample + to.step - at.step

    move = if at.sample == to.sample {
      Move.next_step
    } else if at.step == to.step {
      Move.next_sample
    } else {
      routes.best_move(to.sample - at.sample, to.step - at.step)
    }

    at = Pair { sample: at.sample + move.samples, step: at.step + move.steps }
    pairs.push(at)
  }
}

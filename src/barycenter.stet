// The rounds of aligning every recording with a curve, and averaging what was aligned.

import ./alignment { align }
import ./fit { Fit }
import ./options { Options }
import ./peaks { Peak }
import ./routes { Warping }
import ./series { Series }
import ./track { Track }
import ./update { is_kept, stays_kept, updated }

// Why there were no more rounds.
pub type Ending =
  // The last round gained no more than min_gain.
  | settled
  // The next round would have raised the cost, so it was discarded.
  | round_rejected
  | out_of_rounds

// The last fit that was accepted, and the total cost at the start and after each accepted round.
pub data Refined { fit: Fit, costs: List<F64>, ending: Ending }

pub spec fn never_rises(costs: [F64]) -> Bool {
  every at in 1..costs.size { costs[at] <= costs[at - 1] }
}

// Whether the rounds went on while each gained enough, up to max_rounds, and say why they ended.
pub spec fn ended_rightly(costs: [F64], ending: Ending, options: Options) -> Bool {
  rounds = costs.size - 1
  (every round in 1..=rounds {
    gained_little(costs, round, options) == (round == rounds and ending == :settled)
  })
    and match ending {
      :settled => 0 < rounds <= options.max_rounds
      :round_rejected => rounds < options.max_rounds
      :out_of_rounds => rounds == options.max_rounds
    }
}

spec fn gained_little(costs: [F64], round: Int, options: Options) -> Bool {
  0 < round < costs.size and costs[round - 1] - costs[round] <= options.min_gain * costs[round - 1]
}

pub fn refine(
  tracks: [Track],
  take start: Series,
  peaks: [Peak],
  warping: Warping,
  options: Options,
) -> Refined {
  claim result.fit.curve.is_sized_like(old start)
  claim result.fit.aligns(tracks) and result.fit.is_costed(tracks, warping.weights)
  claim every at, track in tracks {
    identical(result.fit.paths[at], align(track.series, result.fit.curve, track.anchors, warping))
  }

  claim never_rises(result.costs) and ended_rightly(result.costs, result.ending, options)
  claim identical(result.costs.last(), some(result.fit.costs.sum()))

  // A peak that every track is anchored to keeps its height through all of the rounds.
  spec anchors = tracks.map(track => track.anchors)
  spec first = (old start).channels
  claim every peak in peaks {
    is_kept(peak, tracks, anchors, first, result.fit.curve.channels)
  }

  var fit = Fit(tracks, start, warping)
  var costs: List<F64> = [fit.total_cost()]
  for done in 0..options.max_rounds {
    invariant costs.size == done + 1
      and every round in 1..=done { not gained_little(costs, round, options) }
    invariant never_rises(costs) and identical(costs.last(), some(fit.costs.sum()))
    invariant every peak in peaks { is_kept(peak, tracks, anchors, first, fit.curve.channels) }

    next = Fit(tracks, updated(tracks, fit, peaks, options), warping)
    (before, after) = (fit.total_cost(), next.total_cost())
    if not (after <= before) { return Refined { fit, costs, ending: :round_rejected } }

    prove every peak in peaks { is_kept(peak, tracks, anchors, first, next.curve.channels) } by {
      stays_kept(peak, tracks, fit, first, next.curve.channels)
    }

    fit = next
    costs.push(after)
    if before - after <= options.min_gain * before {
      return Refined { fit, costs, ending: :settled }
    }
  }

  Refined { fit, costs, ending: :out_of_rounds }
}

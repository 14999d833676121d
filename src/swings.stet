// Finds the rises and falls that the recordings have and a curve lacks.
//
// The rounds seldom bring back a peak that the start lacks. The cost can't tell that one is
// missing, since a small peak adds less to it than a large one whose height is a little off.

import parallel
import ./fit { Fit }
import ./noise { Noise }
import ./path { Pair }
import ./recording { Recording }
import ./series { lower_median }

// A swing is lost if the curve makes less than this share of it.
const min_kept_share = 0.5

// The size of swing that the curve loses in most of the recordings. It's 0 if most lose none.
pub fn lost_swing(recordings: [Recording], fit: Fit, noises: [Noise], weights: [F64]) -> F64 {
  lower_median(parallel.filled_by(recordings.size, at => {
    var largest = 0.0
    for channel, samples in recordings[at].channels {
      turns = clear_turns(samples, fit.paths[at], noises[channel])
      lost = largest_lost(turns, samples, fit.curve.channels[channel])
      largest = max(largest, weights[channel].sqrt() * lost)
    }

    largest
  }))
}

// A swing goes from one turn to the next.
fn largest_lost(turns: [Pair], samples: [F64], curve: [F64]) -> F64 {
  var largest = 0.0
  for at in 1..turns.size {
    (from, to) = (turns[at - 1], turns[at])
    swing = samples[to.sample] - samples[from.sample]
    kept_share = (curve[to.step] - curve[from.step]) / swing
    if kept_share < min_kept_share { largest = max(largest, swing.abs()) }
  }

  largest
}

// The pairs of a path at which the samples start or end a rise or fall of more than the noise.
fn clear_turns(samples: [F64], path: [Pair], noise: Noise) -> List<Pair> {
  var turns = List<Pair>(), low = path[0], high = path[0], is_rising = false, is_falling = false
  for pair in path {
    value = samples[pair.sample]
    if value < samples[low.sample] { low = pair }
    if value > samples[high.sample] { high = pair }
    if not is_rising and value - samples[low.sample] > noise.max_swing() {
      turns.push(low)
      (high, is_rising, is_falling) = (pair, true, false)
    } else if not is_falling and samples[high.sample] - value > noise.max_swing() {
      turns.push(high)
      (low, is_rising, is_falling) = (pair, false, true)
    }
  }

  turns.push(if is_rising { high } else { low })
  turns
}

// The dynamic programming of time warping: the cheapest ways across one leg of an alignment.
//
// A cell of the table is named by how many samples and steps are left before the leg's end. The
// cells with the same total form a diagonal. They depend only on the two diagonals before theirs,
// and not on each other, so a diagonal is filled in with vector instructions.

import ./path { Pair }
import ./series { Series }

// What an alignment costs, and how far it may stray.
pub data Warping {
  // What each channel's squared differences are multiplied by.
  weights: List<F64>,
  // The most steps that a sample may be from where even pacing would put it.
  max_shift: Size? = none,
}

pub table Move | samples: Size | steps: Size | bit: u8 {
  both         | 1             | 1           | 1
  next_sample  | 1             | 0           | 2
  next_step    | 0             | 1           | 4
}

// How many samples and steps a leg advances by.
data Leg { samples: Size, steps: Size }

// The cells of one diagonal that may be used, by the steps that they have left, and where the first
// of them is kept.
data Diagonal { low: Size, size: Size, offset: Size }

// For each cell, a bit for each move that starts a cheapest route to the leg's end.
pub type Routes { leg: Leg, diagonals: List<Diagonal>, best_moves: List<u8> }

pub fn Routes.new(
  recording: Series,
  curve: Series,
  from: Pair,
  to: Pair,
  warping: Warping,
) -> Routes {
  require from.leads_to(to)

  leg = Leg { samples: to.sample - from.sample, steps: to.step - from.step }
  diagonals = leg.diagonals(warping.max_shift)
  var best_moves = List.filled(diagonals.sum(diagonal => diagonal.size), u8(0))

  // Along a diagonal the samples run forward and the steps run backward.
  backward = curve.channels.map(values => values[from.step..=to.step].reversed())

  // The totals of three diagonals. The cell with n steps left is at n + 1, which leaves room for an
  // infinite total on each side of the cells that may be used.
  var current = List.filled(leg.steps + 3, F64.infinity())
  var last = copy current, second_last = copy current
  last[1] = 0.0  // The end is on every route, so its own cost makes no difference.

  for left in 1..diagonals.size {
    Diagonal { low, size, offset } = diagonals[left]
    first_sample = to.sample - (left - low)
    choose_moves(
      second_last[low..low + size],
      last[low + 1..low + 1 + size],
      last[low..low + size],
      edit current[low + 1..low + 1 + size],
      edit best_moves[offset..offset + size],
    )

    for channel, weight in warping.weights {
      add_costs(
        recording.channels[channel][first_sample..first_sample + size],
        backward[channel][low..low + size],
        weight,
        edit current[low + 1..low + 1 + size],
      )
    }

    current[low] = F64.infinity()
    current[low + 1 + size] = F64.infinity()
    swap(edit second_last, edit last)
    swap(edit last, edit current)
  }

  Routes { leg, diagonals, best_moves }
}

// Returns the move that starts a cheapest route. Of several, it takes the one that stays closest to
// even pacing, so that a flat stretch doesn't make a recording look early or late.
pub fn Routes.best_move(self, samples_left: Size, steps_left: Size) -> Move {
  diagonal = @diagonals[samples_left + steps_left]
  bits = @best_moves[diagonal.offset + steps_left - diagonal.low]
  var best = Move.both, least_drift = Int.max_value()
  for move in Move.all {
    drift = @leg.drift(samples_left - move.samples, steps_left - move.steps)
    if (bits & move.bit) != 0 and drift < least_drift { (best, least_drift) = (move, drift) }
  }

  best
}

// How many steps a cell is from even pacing, multiplied by the leg's samples to keep it whole.
fn Leg.drift(self, samples_left: Int, steps_left: Int) -> Int {
  (steps_left * @samples - samples_left * @steps).abs()
}

// Lays out the cells whose drift is allowed.
fn Leg.diagonals(self, max_shift: Size?) -> List<Diagonal> {
  // Even pacing seldom falls on whole samples and steps, so the nearest cells are always allowed.
  shift = min(max_shift else @steps, @steps)
  max_drift = max(shift * @samples, max(@samples, @steps) / 2)
  total = @samples + @steps

  var diagonals: List<Diagonal> = [Diagonal { low: 0, size: 1, offset: 0 }], offset = 1
  for left in 1..=total {
    low = max((left * @steps - max_drift).ceil_div(total), max(left - @samples, 0))
    high = min((left * @steps + max_drift).floor_div(total), min(left, @steps))
    diagonals.push(Diagonal { low, size: high + 1 - low, offset })
    offset += high + 1 - low
  }

  diagonals
}

// Given the total that each move leads to, finds each cell's least, and the moves that reach it.
simd fn choose_moves(
  both: [F64],
  next_sample: [F64],
  next_step: [F64],
  edit totals: [F64],
  edit best_moves: [u8],
) {
  require both.size == totals.size, next_sample.size == totals.size
  require next_step.size == totals.size, best_moves.size == totals.size

  for at in 0..totals.size {
    single = if next_sample[at] < next_step[at] { next_sample[at] } else { next_step[at] }
    least = if both[at] < single { both[at] } else { single }
    totals[at] = least
    best_moves[at] = (if both[at] == least { Move.both.bit } else { 0 })
      | (if next_sample[at] == least { Move.next_sample.bit } else { 0 })
      | (if next_step[at] == least { Move.next_step.bit } else { 0 })
  }
}

simd fn add_costs(samples: [F64], steps: [F64], weight: F64, edit totals: [F64]) {
  require samples.size == totals.size, steps.size == totals.size

  for at in 0..totals.size {
    difference = samples[at] - steps[at]
    totals[at] += weight * (difference * difference)
  }
}

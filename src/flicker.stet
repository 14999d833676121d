// Finds the last digit of rounded readings, where it flickers at rest.
//
// Such readings are mostly equal, so neither their spread nor their bend shows any noise.
// The ratios here are odd ones. If whole numbers could land on one, rounding in the caller's units
// would settle which side they're on.

import parallel
import ./series { lower_median }

// A flicker lasts for no more samples than this.
const max_flicker_samples = 3

// A change of under this many times the smallest is one digit.
const max_digit_ratio = 1.41

// A digit of over this share of the range may be all that a real feature is.
const max_fine_share = 0.105

pub type Flicker {
  digit: F64,
  // Whether most of the recordings turn round equally often, as they would at real features.
  is_regular: Bool,
}

// Each row is one recording's samples. Returns none unless at least half of them flicker.
pub fn Flicker.new(rows: [[F64]]) -> Flicker? {
  changes = parallel.map(rows, samples => Changes(samples))
  if 2 * changes.count(it => it.has_flicker()) < rows.size { return none }

  usual_turns = lower_median(changes.map(it => F64(it.turns)))
  Flicker {
    digit: lower_median(changes.map(it => it.smallest)),
    is_regular: 2 * changes.count(it => F64(it.turns) == usual_turns) > rows.size,
  }
}

// The digit's size on the scale of a curve that has this range, or 0 if it passes for a feature.
pub fn Flicker.size(self, scale: F64, range: F64) -> F64 {
  if @is_regular and scale * @digit > max_fine_share * range { 0.0 } else { scale * @digit }
}

// How one recording changes from sample to sample. A blip briefly leaves a steady reading, and
// comes straight back.
type Changes { smallest: F64 = F64.infinity(), smallest_blip: F64 = F64.infinity(), turns: Int = 0 }

fn Changes.new(samples: [F64]) -> Changes {
  var found = Changes {}
  runs = samples.chunks_by(value => value)
  for at in 1..runs.size {
    (before, run) = (runs[at - 1], runs[at])
    change = (run[0] - before[0]).abs()
    found.smallest = min(found.smallest, change)

    after = runs.get(at + 1) else break
    if (run[0] > before[0]) == (run[0] > after[0]) { found.turns += 1 }
    is_brief = run.size <= max_flicker_samples and run.size < max(before.size, after.size)
    if is_brief and after[0] == before[0] { found.smallest_blip = min(found.smallest_blip, change) }
  }

  found
}

fn Changes.has_flicker(self) -> Bool { @smallest_blip < max_digit_ratio * @smallest }

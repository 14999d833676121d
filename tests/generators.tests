// Draws the inputs, and the parts of them, that the tests of several subjects use.

import random
import typicalshape { Steps }

// Half of the time it leaves the choice to `average`. Otherwise it's one of a count of lengths.
pub fn random_steps(edit rng: random.Rng, fewest: Size, count: Size) -> Steps? {
  if rng.chance(0.5) { Steps(fewest + rng.below(count)) } else { none }
}

// Noise of about 1, in which each sample keeps a share of the one before, as after a filter.
pub fn filtered_noise(edit rng: random.Rng, length: Size, kept: F64) -> List<F64> {
  var values: List<F64> = [rng.normal()]
  for at in 1..length {
    values.push(kept * values[at - 1] + (1.0 - kept * kept).sqrt() * rng.normal())
  }

  values
}

// The samples of a peak or a dip, and which of them is its top.
pub data Feature { samples: List<F64>, top: Size }

pub fn Feature.height(self) -> F64 { @samples[@top] }

// Each flank has fewer samples than the limit. A negative height gives a dip.
pub fn random_peak(edit rng: random.Rng, height: F64, flank_limit: Size) -> Feature {
  rise = List.filled_by(rng.below(flank_limit), _ => rng.float()).sorted()
  fall = List.filled_by(rng.below(flank_limit), _ => rng.float()).sorted().reversed()
  Feature { samples: (rise + [1.0] + fall).map(share => share * height), top: rise.size }
}

// What it means to align a recording with a curve.

// One sample of a recording, matched with one step of the curve. Both count from 0.
pub data Pair { sample: Size, step: Size }

// Whether a path can go from this pair to the other without going back in time.
pub fn Pair.leads_to(self, later: Pair) -> Bool { @sample <= later.sample and @step <= later.step }

// Whether each pair is one on from the last: by a sample, by a step, or by both.
pub spec fn runs_forward(pairs: [Pair]) -> Bool {
  every at in 1..pairs.size {
    0 <= pairs[at].sample - pairs[at - 1].sample <= 1
      and 0 <= pairs[at].step - pairs[at - 1].step <= 1
      and pairs[at] != pairs[at - 1]
  }
}

// Whether the pairs run forward from the first sample and step to the last sample and step.
pub spec fn is_path(pairs: [Pair], samples: Int, steps: Int) -> Bool {
  pairs.size > 0
    and pairs[0].sample == 0
    and pairs[0].step == 0
    and pairs[pairs.size - 1].sample == samples - 1
    and pairs[pairs.size - 1].step == steps - 1
    and runs_forward(pairs)
}

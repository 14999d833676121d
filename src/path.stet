// What it means to align a recording with a curve.

// One sample of a recording, matched with one step of the curve. Both count from 0.
pub data Pair { sample: Size, step: Size }

// Whether a path can go from this pair to the other without going back in time.
pub fn Pair.leads_to(self, later: Pair) -> Bool { @sample <= later.sample and @step <= later.step }

// Of pairs that are in order, those at one step.
pub fn pairs_at(pairs: [Pair], step: Size) -> [Pair] {
  claim if runs_forward(pairs) {
    every pair in pairs {
      if pair.step == step { result.has(pair) }
    }
  }

  pairs_between(pairs, step, step)
}

// Of pairs that are in order, those from one step to another, including both.
pub fn pairs_between(pairs: [Pair], first: Int, last: Int) -> [Pair] {
  claim if runs_forward(pairs) {
    every pair in pairs {
      if first <= pair.step <= last { result.has(pair) }
    }
  }

  from = pairs.partition_point(pair => pair.step < first)
  to = pairs.partition_point(pair => pair.step <= last)
  pairs[from..to]
}

// Whether each pair is one on from the last: by a sample, by a step, or by both.
pub spec fn runs_forward(pairs: [Pair]) -> Bool {
  every at in 1..pairs.size {
    0 <= pairs[at].sample - pairs[at - 1].sample <= 1
      and 0 <= pairs[at].step - pairs[at - 1].step <= 1
      and pairs[at] != pairs[at - 1]
  }
}

// Whether the pairs run forward from the first sample and step to the last sample and step.
pub spec fn is_path(pairs: [Pair], samples: Int, steps: Int) -> Bool {
  pairs.size > 0
    and pairs[0].sample == 0
    and pairs[0].step == 0
    and pairs[pairs.size - 1].sample == samples - 1
    and pairs[pairs.size - 1].step == steps - 1
    and runs_forward(pairs)
}

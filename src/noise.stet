// How noisy one channel is. Each row here is one recording's samples in it.

import parallel
import ./flicker { Flicker }
import ./series { median }

// With fewer samples than this, the peaks themselves would set the usual bend.
const min_samples_for_noise = 20

// The usual bend of normal noise, in its standard deviations.
const bend_in_deviations = 1.652

// One recording may be smoother than its noise by chance, and a false slip is worse than a missed
// one.
const guess_margin = 1.25

pub data Noise {
  // The standard deviation of the recordings around the curve. It's 0 until that's measured.
  spread: F64,
  // That of a noise which would bend the recordings as much as they do. Unlike the spread, it's
  // blind to differences in level and height.
  roughness: F64,
  flicker: Flicker?,
}

// Takes what shows in each recording by itself.
pub fn Noise.new(rows: [[F64]]) -> Noise {
  Noise { spread: 0.0, roughness: usual_bend(rows) / bend_in_deviations, flicker: Flicker(rows) }
}

// For when there's no second recording to measure the spread by.
pub fn Noise.with_guessed_spread(self) -> Noise {
  Noise { ..self, spread: guess_margin * @roughness }
}

// The median bend from one sample to the next, in the median recording.
pub fn usual_bend(rows: [[F64]]) -> F64 {
  median(parallel.map(rows, values => median_bend(values)))
}

fn median_bend(values: [F64]) -> F64 {
  if values.size < min_samples_for_noise { return 0.0 }
  bends = List.filled_by(values.size - 2, at => values[at] - 2.0 * values[at + 1] + values[at + 2])
  median(bends.map(bend => bend.abs()))
}

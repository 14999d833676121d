// How far a recording is from the curve, measured by the band.

import ./band { Band }
import ./path { Pair }
import ./recording { max_magnitude }

// For each channel, the root mean square of the samples' distances. Each step counts once, however
// many samples are matched with it.
pub fn scores(band: Band, curve: [List<F64>], recording: [List<F64>], path: [Pair]) -> List<F64> {
  claim result.size == recording.size

  runs = path.chunks_by(pair => pair.step)
  List.filled_by(recording.size, channel => {
    total = runs.sum(run => {
      step = run[0].step
      (low, high) = (band.low[channel][step], band.high[channel][step])
      squares = run.sum(pair => {
        distance(recording[channel][pair.sample], curve[channel][step], low, high).powi(2)
      })

      squares / F64(run.size)
    })

    (total / F64(runs.size)).sqrt()
  })
}

// It's 0 on the curve, and 1 on the band's edge.
fn distance(value: F64, typical: F64, low: F64, high: F64) -> F64 {
  if value == typical { return 0.0 }

  // Where the edge is on the curve, the ratio is infinite.
  edge = if value > typical { high } else { low }
  min((value - typical).abs() / (edge - typical).abs(), max_magnitude)
}

// How the tracks fit one curve, and the means over what's matched with each of its steps.

import parallel
import ./alignment { align, cost, weighted_squares }
import ./options { Votes }
import ./path { Pair, is_path }
import ./routes { Warping }
import ./series { Series, is_grid }
import ./track { Track }

// A curve with each track's alignment and its cost.
pub data Fit { curve: Series, paths: List<List<Pair>>, costs: List<F64> }

pub fn Fit.new(tracks: [Track], take curve: Series, warping: Warping) -> Fit {
  claim identical(result.curve, old curve)
  claim result.aligns(tracks) and result.is_costed(tracks, warping.weights)
  claim every at, track in tracks {
    identical(result.paths[at], align(track.series, result.curve, track.anchors, warping))
  }

  paths = parallel.map(tracks, track => align(track.series, curve, track.anchors, warping))
  costs = List.filled_by(tracks.size, at => {
    cost(paths[at], tracks[at].series.channels, curve.channels, warping.weights)
  })

  Fit { curve, paths, costs }
}

// Whether each track has a whole path, through all of its anchors.
pub spec fn Fit.aligns(self, tracks: [Track]) -> Bool {
  @paths.size == tracks.size and every at, track in tracks {
    is_path(@paths[at], track.series.length, @curve.length)
      and every anchor in track.anchors { @paths[at].has(anchor) }
  }
}

// Whether each cost is that of the track's path against this curve.
pub spec fn Fit.is_costed(self, tracks: [Track], weights: [F64]) -> Bool {
  @paths.size == tracks.size and @costs.size == tracks.size and every at, track in tracks {
    identical(
      @costs[at],
      weighted_squares(@paths[at], track.series.channels, @curve.channels, weights).sum(),
    )
  }
}

pub fn Fit.total_cost(self) -> F64 { total(@costs) }

fn total(costs: [F64]) -> F64 {
  claim identical(result, costs.sum())

  var sum = 0.0
  for part in costs { sum += part }
  sum
}

// Returns the mean of the samples that are matched with each step.
pub fn averaged(tracks: [Track], fit: Fit, votes: Votes) -> Series {
  claim result.is_sized_like(fit.curve)

  // Averaging the differences from the curve leaves a step exactly as it is if they're all 0.
  var channels = mean_by_step(tracks, fit, votes, difference => difference)
  for channel, values in fit.curve.channels {
    for step, value in values { channels[channel][step] += value }
  }

  Series(channels)
}

// The root mean square of the matched samples' differences from the curve, by channel and step.
pub fn spread_by_step(tracks: [Track], fit: Fit, votes: Votes) -> List<List<F64>> {
  claim is_grid(result, fit.curve.channels.size, fit.curve.length)

  squares = mean_by_step(tracks, fit, votes, difference => difference * difference)
  squares.map(row => row.map(square => square.sqrt()))
}

// For each channel and step, the mean of a measure of how its samples differ from the curve.
fn mean_by_step(
  tracks: [Track],
  fit: Fit,
  votes: Votes,
  measure: fn(F64) -> F64,
) -> List<List<F64>> {
  claim is_grid(result, fit.curve.channels.size, fit.curve.length)

  var sums = List.filled(fit.curve.channels.size, List.filled(fit.curve.length, 0.0))
  var total_votes = List.filled(fit.curve.length, 0.0)
  for at, track in tracks {
    for run in fit.paths[at].chunks_by(pair => pair.step) {
      step = run[0].step
      vote = match votes {
        :per_recording => 1.0
        :per_sample => F64(run.size)
      }

      total_votes[step] += vote
      for channel, samples in track.series.channels {
        sum = run.sum(pair => measure(samples[pair.sample] - fit.curve.channels[channel][step]))
        sums[channel][step] += sum * (vote / F64(run.size))
      }
    }
  }

  sums.map(row => List.filled_by(row.size, step => row[step] / total_votes[step]))
}

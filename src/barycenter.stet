// The rounds of aligning every recording with a curve, and averaging what was aligned.

import parallel
import ./alignment { align, cost }
import ./options { Options, Votes }
import ./path { Pair }
import ./recording { Recording }
import ./routes { Warping }
import ./series { Series }

// A recording, and the pairs that its alignment has to include.
pub data Track { series: Series, anchors: List<Pair> }

// A curve with each track's alignment and its cost.
pub data Fit { curve: Series, paths: List<List<Pair>>, costs: List<F64> }

// Why there were no more rounds.
pub type Ending =
  // The last round gained no more than min_gain.
  | settled
  // The next round would have raised the cost, so it was discarded.
  | round_rejected
  | out_of_rounds

// The last fit that was accepted, and the total cost at the start and after each accepted round.
pub data Refined { fit: Fit, costs: List<F64>, ending: Ending }

// Anchors each of the recording's landmarks that has a step.
pub fn Track.new(recording: Recording, landmark_steps: Map<Text, Size>) -> Track {
  var anchors = List<Pair>()
  for landmark in recording.landmarks {
    if landmark_steps.get(landmark.name) is some(step) {
      anchors.push(Pair { sample: landmark.sample, step })
    }
  }

  anchors.sort_by(anchor => (anchor.sample, anchor.step))
  Track { series: Series(recording.channels), anchors }
}

pub fn Fit.new(tracks: [Track], take curve: Series, warping: Warping) -> Fit {
  paths = parallel.map(tracks, track => align(track.series, curve, track.anchors, warping))
  costs =
    List.filled_by(tracks.size, at => cost(paths[at], tracks[at].series, curve, warping.weights))
  Fit { curve, paths, costs }
}

pub fn Fit.total_cost(self) -> F64 { @costs.sum() }

pub fn refine(tracks: [Track], take start: Series, warping: Warping, options: Options) -> Refined {
  var fit = Fit(tracks, start, warping)
  var costs: List<F64> = [fit.total_cost()]
  for _ in 0..options.max_rounds {
    next = Fit(tracks, averaged(tracks, fit, options.votes), warping)
    (before, after) = (fit.total_cost(), next.total_cost())
    if not (after <= before) { return Refined { fit, costs, ending: :round_rejected } }

    fit = next
    costs.push(after)
    if before - after <= options.min_gain * before {
      return Refined { fit, costs, ending: :settled }
    }
  }

  Refined { fit, costs, ending: :out_of_rounds }
}

// Returns the mean of the samples that are matched with each step.
pub fn averaged(tracks: [Track], fit: Fit, votes: Votes) -> Series {
  // Averaging the differences from the curve leaves a step exactly as it is if they're all 0.
  var channels = mean_by_step(tracks, fit, votes, difference => difference)
  for channel, values in fit.curve.channels {
    for step, value in values { channels[channel][step] += value }
  }

  Series(channels)
}

// The root mean square of the matched samples' differences from the curve, by channel and step.
pub fn spread(tracks: [Track], fit: Fit, votes: Votes) -> List<List<F64>> {
  squares = mean_by_step(tracks, fit, votes, difference => difference * difference)
  squares.map(row => row.map(square => square.sqrt()))
}

// For each channel and step, the mean of a measure of how its samples differ from the curve.
fn mean_by_step(
  tracks: [Track],
  fit: Fit,
  votes: Votes,
  measure: fn(F64) -> F64,
) -> List<List<F64>> {
  var sums = List.filled(fit.curve.channels.size, List.filled(fit.curve.length, 0.0))
  var total_votes = List.filled(fit.curve.length, 0.0)
  for at, track in tracks {
    for run in fit.paths[at].chunks_by(pair => pair.step) {
      step = run[0].step
      vote = match votes {
        :per_recording => 1.0
        :per_sample => F64(run.size)
      }

      total_votes[step] += vote
      for channel, samples in track.series.channels {
        sum = run.sum(pair => measure(samples[pair.sample] - fit.curve.channels[channel][step]))
        sums[channel][step] += sum * (vote / F64(run.size))
      }
    }
  }

  sums.map(row => List.filled_by(row.size, step => row[step] / total_votes[step]))
}

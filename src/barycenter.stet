// The rounds of aligning every recording with a curve, and averaging what was aligned.

import parallel
import ./alignment { align, cost, weighted_squares }
import ./options { Options, Votes }
import ./path { Pair, is_path, runs_forward }
import ./peaks { Peak, Turn }
import ./recording { Recording }
import ./routes { Warping }
import ./series { Series, is_grid, value_at }
import ./update { is_kept, stays_kept, updated }

// A recording, and the pairs that its alignment has to include.
pub data Track { series: Series, anchors: List<Pair> }

// A curve with each track's alignment and its cost.
pub data Fit { curve: Series, paths: List<List<Pair>>, costs: List<F64> }

// Why there were no more rounds.
pub type Ending =
  // The last round gained no more than min_gain.
  | settled
  // The next round would have raised the cost, so it was discarded.
  | round_rejected
  | out_of_rounds

// The last fit that was accepted, and the total cost at the start and after each accepted round.
pub data Refined { fit: Fit, costs: List<F64>, ending: Ending }

// Anchors each of the recording's landmarks to its step.
pub fn Track.new(recording: Recording, landmark_steps: Map<Text, Size>) -> Track {
  claim identical(result.series.channels, recording.channels)
  claim joins_landmarks(result.anchors, recording, landmark_steps)

  var anchors = recording.landmarks.map(landmark => {
    Pair { sample: landmark.sample, step: landmark_steps[landmark.name] }
  })

  anchors.sort_by(anchor => (anchor.sample, anchor.step))
  Track { series: Series(recording.channels), anchors }
}

// Whether the pairs match each of the recording's landmarks with the step of that name.
pub spec fn joins_landmarks(pairs: [Pair], recording: Recording, steps: Map<Text, Size>) -> Bool {
  every landmark in recording.landmarks {
    steps.get(landmark.name) is some(step)
      and any pair in pairs { pair.sample == landmark.sample and pair.step == step }
  }
}

pub fn Fit.new(tracks: [Track], take curve: Series, warping: Warping) -> Fit {
  claim identical(result.curve, old curve)
  claim result.aligns(tracks) and result.is_costed(tracks, warping.weights)
  claim every at, track in tracks {
    identical(result.paths[at], align(track.series, result.curve, track.anchors, warping))
  }

  paths = parallel.map(tracks, track => align(track.series, curve, track.anchors, warping))
  costs = List.filled_by(tracks.size, at => {
    cost(paths[at], tracks[at].series.channels, curve.channels, warping.weights)
  })

  Fit { curve, paths, costs }
}

// Whether each track has a whole path, through all of its anchors.
pub spec fn Fit.aligns(self, tracks: [Track]) -> Bool {
  @paths.size == tracks.size and every at, track in tracks {
    is_path(@paths[at], track.series.length, @curve.length)
      and every anchor in track.anchors { @paths[at].has(anchor) }
  }
}

// Whether each cost is that of the track's path against this curve.
pub spec fn Fit.is_costed(self, tracks: [Track], weights: [F64]) -> Bool {
  @paths.size == tracks.size and @costs.size == tracks.size and every at, track in tracks {
    identical(
      @costs[at],
      weighted_squares(@paths[at], track.series.channels, @curve.channels, weights).sum(),
    )
  }
}

pub spec fn never_rises(costs: [F64]) -> Bool {
  every at in 1..costs.size { costs[at] <= costs[at - 1] }
}

// Whether the rounds went on while each gained enough, up to max_rounds, and say why they ended.
pub spec fn ended_rightly(costs: [F64], ending: Ending, options: Options) -> Bool {
  rounds = costs.size - 1
  (every round in 1..=rounds {
    gained_little(costs, round, options) == (round == rounds and ending == :settled)
  })
    and match ending {
      :settled => 0 < rounds <= options.max_rounds
      :round_rejected => rounds < options.max_rounds
      :out_of_rounds => rounds == options.max_rounds
    }
}

spec fn gained_little(costs: [F64], round: Int, options: Options) -> Bool {
  0 < round < costs.size and costs[round - 1] - costs[round] <= options.min_gain * costs[round - 1]
}

pub fn Fit.total_cost(self) -> F64 { total(@costs) }

fn total(costs: [F64]) -> F64 {
  claim identical(result, costs.sum())

  var sum = 0.0
  for part in costs { sum += part }
  sum
}

pub fn refine(
  tracks: [Track],
  take start: Series,
  peaks: [Peak],
  warping: Warping,
  options: Options,
) -> Refined {
  claim result.fit.curve.is_sized_like(old start)
  claim result.fit.aligns(tracks) and result.fit.is_costed(tracks, warping.weights)
  claim every at, track in tracks {
    identical(result.fit.paths[at], align(track.series, result.fit.curve, track.anchors, warping))
  }

  claim never_rises(result.costs) and ended_rightly(result.costs, result.ending, options)
  claim identical(result.costs.last(), some(result.fit.costs.sum()))

  // A peak that every track is anchored to keeps its height through all of the rounds.
  spec anchors = tracks.map(track => track.anchors)
  spec first = (old start).channels
  claim every peak in peaks {
    is_kept(peak, tracks, anchors, first, result.fit.curve.channels)
  }

  var fit = Fit(tracks, start, warping)
  var costs: List<F64> = [fit.total_cost()]
  for done in 0..options.max_rounds {
    invariant costs.size == done + 1
      and every round in 1..=done { not gained_little(costs, round, options) }
    invariant never_rises(costs) and identical(costs.last(), some(fit.costs.sum()))
    invariant every peak in peaks { is_kept(peak, tracks, anchors, first, fit.curve.channels) }

    next = Fit(tracks, updated(tracks, fit, peaks, options), warping)
    (before, after) = (fit.total_cost(), next.total_cost())
    if not (after <= before) { return Refined { fit, costs, ending: :round_rejected } }

    prove every peak in peaks { is_kept(peak, tracks, anchors, first, next.curve.channels) } by {
      stays_kept(peak, tracks, fit, first, next.curve.channels)
    }

    fit = next
    costs.push(after)
    if before - after <= options.min_gain * before {
      return Refined { fit, costs, ending: :settled }
    }
  }

  Refined { fit, costs, ending: :out_of_rounds }
}

// Returns the mean of the samples that are matched with each step.
pub fn averaged(tracks: [Track], fit: Fit, votes: Votes) -> Series {
  claim result.is_sized_like(fit.curve)

  // Averaging the differences from the curve leaves a step exactly as it is if they're all 0.
  var channels = mean_by_step(tracks, fit, votes, difference => difference)
  for channel, values in fit.curve.channels {
    for step, value in values { channels[channel][step] += value }
  }

  Series(channels)
}

// The root mean square of the matched samples' differences from the curve, by channel and step.
pub fn spread(tracks: [Track], fit: Fit, votes: Votes) -> List<List<F64>> {
  claim is_grid(result, fit.curve.channels.size, fit.curve.length)

  squares = mean_by_step(tracks, fit, votes, difference => difference * difference)
  squares.map(row => row.map(square => square.sqrt()))
}

// For each channel and step, the mean of a measure of how its samples differ from the curve.
fn mean_by_step(
  tracks: [Track],
  fit: Fit,
  votes: Votes,
  measure: fn(F64) -> F64,
) -> List<List<F64>> {
  claim is_grid(result, fit.curve.channels.size, fit.curve.length)

  var sums = List.filled(fit.curve.channels.size, List.filled(fit.curve.length, 0.0))
  var total_votes = List.filled(fit.curve.length, 0.0)
  for at, track in tracks {
    for run in fit.paths[at].chunks_by(pair => pair.step) {
      step = run[0].step
      vote = match votes {
        :per_recording => 1.0
        :per_sample => F64(run.size)
      }

      total_votes[step] += vote
      for channel, samples in track.series.channels {
        sum = run.sum(pair => measure(samples[pair.sample] - fit.curve.channels[channel][step]))
        sums[channel][step] += sum * (vote / F64(run.size))
      }
    }
  }

  sums.map(row => List.filled_by(row.size, step => row[step] / total_votes[step]))
}

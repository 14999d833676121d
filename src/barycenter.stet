// The rounds of aligning every recording with a curve, and averaging what was aligned.

import parallel
import ./alignment { align, cost, weighted_squares }
import ./options { Options, Votes }
import ./path { Pair, is_path, runs_forward, steps_never_fall }
import ./peaks { Peak, Turn }
import ./recording { Recording }
import ./routes { Warping }
import ./series { Series, is_grid, value_at }

// Where a peak has fewer steps than samples, the cheapest alignment may put a recording's top this
// many steps from the curve's.
const max_top_drift = 8

// A recording, and the pairs that its alignment has to include.
pub data Track { series: Series, anchors: List<Pair> }

// A curve with each track's alignment and its cost.
pub data Fit { curve: Series, paths: List<List<Pair>>, costs: List<F64> }

// Why there were no more rounds.
pub type Ending =
  // The last round gained no more than min_gain.
  | settled
  // The next round would have raised the cost, so it was discarded.
  | round_rejected
  | out_of_rounds

// The last fit that was accepted, and the total cost at the start and after each accepted round.
pub data Refined { fit: Fit, costs: List<F64>, ending: Ending }

// Anchors each of the recording's landmarks to its step.
pub fn Track.new(recording: Recording, landmark_steps: Map<Text, Size>) -> Track {
  claim identical(result.series.channels, recording.channels)
  claim joins_landmarks(result.anchors, recording, landmark_steps)

  var anchors = recording.landmarks.map(landmark => {
    Pair { sample: landmark.sample, step: landmark_steps[landmark.name] }
  })

  anchors.sort_by(anchor => (anchor.sample, anchor.step))
  Track { series: Series(recording.channels), anchors }
}

// Whether the pairs match each of the recording's landmarks with the step of that name.
pub spec fn joins_landmarks(pairs: [Pair], recording: Recording, steps: Map<Text, Size>) -> Bool {
  every landmark in recording.landmarks {
    steps.get(landmark.name) is some(step)
      and any pair in pairs { pair.sample == landmark.sample and pair.step == step }
  }
}

pub fn Fit.new(tracks: [Track], take curve: Series, warping: Warping) -> Fit {
  claim identical(result.curve, old curve)
  claim result.aligns(tracks) and result.is_costed(tracks, warping.weights)

  paths = parallel.map(tracks, track => align(track.series, curve, track.anchors, warping))
  costs = List.filled_by(tracks.size, at => {
    cost(paths[at], tracks[at].series.channels, curve.channels, warping.weights)
  })

  Fit { curve, paths, costs }
}

// Whether each track has a whole path, through all of its anchors.
pub spec fn Fit.aligns(self, tracks: [Track]) -> Bool {
  @paths.size == tracks.size and every at, track in tracks {
    is_path(@paths[at], track.series.length, @curve.length)
      and every anchor in track.anchors { @paths[at].has(anchor) }
  }
}

// Whether each cost is that of the track's path against this curve.
pub spec fn Fit.is_costed(self, tracks: [Track], weights: [F64]) -> Bool {
  @paths.size == tracks.size and @costs.size == tracks.size and every at, track in tracks {
    identical(
      @costs[at],
      weighted_squares(@paths[at], track.series.channels, @curve.channels, weights).sum(),
    )
  }
}

pub spec fn never_rises(costs: [F64]) -> Bool {
  every at in 1..costs.size { costs[at] <= costs[at - 1] }
}

pub fn Fit.total_cost(self) -> F64 { total(@costs) }

fn total(costs: [F64]) -> F64 {
  claim identical(result, costs.sum())

  var sum = 0.0
  for part in costs { sum += part }
  sum
}

pub fn refine(
  tracks: [Track],
  take start: Series,
  peaks: [Peak],
  warping: Warping,
  options: Options,
) -> Refined {
  claim result.fit.curve.is_sized_like(old start)
  claim result.fit.aligns(tracks) and result.fit.is_costed(tracks, warping.weights)
  claim never_rises(result.costs)
  claim identical(result.costs.last(), some(result.fit.costs.sum()))

  // A peak that every track is anchored to keeps its height through all of the rounds.
  spec anchors = tracks.map(track => track.anchors)
  spec first = (old start).channels
  claim every peak in peaks {
    is_kept(peak, tracks, anchors, first, result.fit.curve.channels)
  }

  var fit = Fit(tracks, start, warping)
  var costs: List<F64> = [fit.total_cost()]
  for _ in 0..options.max_rounds {
    invariant never_rises(costs) and identical(costs.last(), some(fit.costs.sum()))
    invariant fit.aligns(tracks)
    invariant every peak in peaks { is_kept(peak, tracks, anchors, first, fit.curve.channels) }

    next = Fit(tracks, updated(tracks, fit, peaks, options), warping)
    (before, after) = (fit.total_cost(), next.total_cost())
    if not (after <= before) { return Refined { fit, costs, ending: :round_rejected } }

    prove every peak in peaks { is_kept(peak, tracks, anchors, first, next.curve.channels) } by {
      stays_kept(peak, tracks, fit, first, next.curve.channels)
    }

    fit = next
    costs.push(after)
    if before - after <= options.min_gain * before {
      return Refined { fit, costs, ending: :settled }
    }
  }

  Refined { fit, costs, ending: :out_of_rounds }
}

// Returns the next curve. That's the mean at each step, except that the flanks which are matched
// with a peak's top can't drag it below a height that every recording reaches, or move it from one
// that they all share.
pub fn updated(tracks: [Track], fit: Fit, peaks: [Peak], options: Options) -> Series {
  claim result.is_sized_like(fit.curve)
  claim if fit.aligns(tracks) {
    every peak in peaks {
      is_kept(peak, tracks, fit.paths, fit.curve.channels, result.channels)
    }
  }

  var channels = averaged(tracks, fit, options.votes).channels
  shared_drift = min(options.max_shift else max_top_drift, max_top_drift)
  for at, peak in peaks {
    invariant is_grid(channels, fit.curve.channels.size, fit.curve.length)
    invariant if fit.aligns(tracks) {
      every done in peaks[..at] {
        is_kept(done, tracks, fit.paths, fit.curve.channels, channels)
      }
    }

    // If the height isn't known to be shared, one at a nearby step may belong to another peak.
    drift = if peak.is_shared { shared_drift } else { 0 }
    spec before = channels
    edit value = channels[peak.channel][peak.at]
    if peak.is_shared and is_in_all(tracks, fit, peak, drift) {
      value = fit.curve.channels[peak.channel][peak.at]
    } else {
      reached = reached_by_all(tracks, fit, peak, drift)
      if not peak.turn.reaches(value, reached) { value = reached }
    }

    prove every done in peaks[..at] {
      if done.channel != peak.channel or done.at != peak.at {
        identical(
          value_at(channels, done.channel, done.at),
          value_at(before, done.channel, done.at),
        )
      }
    }

    prove if fit.aligns(tracks) {
      is_kept(peak, tracks, fit.paths, fit.curve.channels, channels)
    }

    prove every done in peaks[..at] {
      if fit.aligns(tracks) {
        is_kept(done, tracks, fit.paths, fit.curve.channels, channels)
      }
    } by {
      cases done.channel == peak.channel and done.at == peak.at
    }
  }

  Series(channels)
}

// Whether a peak is still at any height that the old curve and every track have at its step. The
// pairs say which of each track's samples are there.
spec fn is_kept(
  peak: Peak,
  tracks: [Track],
  pairs: [List<Pair>],
  before: [List<F64>],
  after: [List<F64>],
) -> Bool {
  (was, is_now) = (value_at(before, peak.channel, peak.at), value_at(after, peak.channel, peak.at))
  (every height: F64 {
    if peak.turn.reaches(was, height) and all_reach(height, peak, tracks, pairs) {
      peak.turn.reaches(is_now, height)
    }
  }) and if peak.is_shared and all_have(was, peak, tracks, pairs) { is_now == was }
}

spec fn all_reach(height: F64, peak: Peak, tracks: [Track], pairs: [List<Pair>]) -> Bool {
  pairs.size == tracks.size and every at, track in tracks {
    any pair in pairs[at] {
      pair.step == peak.at
        and peak.turn.reaches(value_at(track.series.channels, peak.channel, pair.sample), height)
    }
  }
}

spec fn all_have(height: F64, peak: Peak, tracks: [Track], pairs: [List<Pair>]) -> Bool {
  pairs.size == tracks.size > 0 and every at, track in tracks {
    any pair in pairs[at] {
      pair.step == peak.at and value_at(track.series.channels, peak.channel, pair.sample) == height
    }
  }
}

// An alignment has every anchor, so what one round keeps includes what the anchors are owed.
proof fn stays_kept(peak: Peak, tracks: [Track], fit: Fit, first: [List<F64>], next: [List<F64>]) {
  spec anchors = tracks.map(track => track.anchors)

  require fit.aligns(tracks), is_kept(peak, tracks, anchors, first, fit.curve.channels)
  require is_kept(peak, tracks, fit.paths, fit.curve.channels, next)

  claim is_kept(peak, tracks, anchors, first, next)

  prove every height: F64 {
    if all_reach(height, peak, tracks, anchors) { all_reach(height, peak, tracks, fit.paths) }
  }

  spec was = value_at(first, peak.channel, peak.at)
  spec now = value_at(fit.curve.channels, peak.channel, peak.at)
  prove if all_have(was, peak, tracks, anchors) and now == was {
    all_have(now, peak, tracks, fit.paths)
  }
}

// The height that the curve and every track reach at a peak, the tracks within some steps of it.
fn reached_by_all(tracks: [Track], fit: Fit, peak: Peak, drift: Size) -> F64 {
  spec was = value_at(fit.curve.channels, peak.channel, peak.at)
  claim if was == was { peak.turn.reaches(was, result) }
  claim every height: F64 {
    if fit.aligns(tracks)
        and peak.turn.reaches(was, height)
        and all_reach(height, peak, tracks, fit.paths) {
      peak.turn.reaches(result, height)
    }
  }

  var reached = fit.curve.channels[peak.channel][peak.at]
  for at, track in tracks {
    invariant if was == was { peak.turn.reaches(was, reached) }
    invariant every height: F64 {
      if fit.aligns(tracks)
          and peak.turn.reaches(was, height)
          and all_reach(height, peak, tracks, fit.paths) {
        peak.turn.reaches(reached, height)
      }
    }

    samples = track.series.channels[peak.channel]
    top = top_of(samples, pairs_near(fit.paths[at], peak.at, drift), peak.turn)
    if peak.turn.reaches(reached, top) { reached = top }
  }

  reached
}

// The highest of the pairs' samples, or for a dip the lowest.
fn top_of(samples: [F64], pairs: [Pair], turn: Turn) -> F64 {
  claim every pair in pairs {
    pair.sample < samples.size
      and (turn.reaches(result, samples[pair.sample])
        or samples[pair.sample] != samples[pair.sample]
        or result != result)
  }

  first = pairs.first() else panic("an alignment covers every step")
  var top = samples[first.sample]
  for pair in pairs {
    if turn.reaches(samples[pair.sample], top) { top = samples[pair.sample] }
  }

  top
}

// Whether every track has a sample of just the curve's height at a peak, within some steps of it.
fn is_in_all(tracks: [Track], fit: Fit, peak: Peak, drift: Size) -> Bool {
  claim if fit.aligns(tracks)
      and all_have(value_at(fit.curve.channels, peak.channel, peak.at), peak, tracks, fit.paths) {
    result
  }

  height = fit.curve.channels[peak.channel][peak.at]
  for at, track in tracks {
    samples = track.series.channels[peak.channel]
    if not pairs_near(fit.paths[at], peak.at, drift).any(pair => samples[pair.sample] == height) {
      return false
    }
  }

  true
}

fn pairs_near(path: [Pair], step: Size, drift: Size) -> [Pair] {
  claim if runs_forward(path) {
    every pair in path {
      if pair.step == step { result.has(pair) }
    }
  }

  proof if runs_forward(path) { steps_never_fall(path) }
  from = path.partition_point(pair => pair.step < step - drift)
  to = path.partition_point(pair => pair.step <= step + drift)
  path[from..to]
}

// Returns the mean of the samples that are matched with each step.
pub fn averaged(tracks: [Track], fit: Fit, votes: Votes) -> Series {
  claim result.is_sized_like(fit.curve)

  // Averaging the differences from the curve leaves a step exactly as it is if they're all 0.
  var channels = mean_by_step(tracks, fit, votes, difference => difference)
  for channel, values in fit.curve.channels {
    for step, value in values { channels[channel][step] += value }
  }

  Series(channels)
}

// The root mean square of the matched samples' differences from the curve, by channel and step.
pub fn spread(tracks: [Track], fit: Fit, votes: Votes) -> List<List<F64>> {
  claim is_grid(result, fit.curve.channels.size, fit.curve.length)

  squares = mean_by_step(tracks, fit, votes, difference => difference * difference)
  squares.map(row => row.map(square => square.sqrt()))
}

// For each channel and step, the mean of a measure of how its samples differ from the curve.
fn mean_by_step(
  tracks: [Track],
  fit: Fit,
  votes: Votes,
  measure: fn(F64) -> F64,
) -> List<List<F64>> {
  claim is_grid(result, fit.curve.channels.size, fit.curve.length)

  var sums = List.filled(fit.curve.channels.size, List.filled(fit.curve.length, 0.0))
  var total_votes = List.filled(fit.curve.length, 0.0)
  for at, track in tracks {
    for run in fit.paths[at].chunks_by(pair => pair.step) {
      step = run[0].step
      vote = match votes {
        :per_recording => 1.0
        :per_sample => F64(run.size)
      }

      total_votes[step] += vote
      for channel, samples in track.series.channels {
        sum = run.sum(pair => measure(samples[pair.sample] - fit.curve.channels[channel][step]))
        sums[channel][step] += sum * (vote / F64(run.size))
      }
    }
  }

  sums.map(row => List.filled_by(row.size, step => row[step] / total_votes[step]))
}

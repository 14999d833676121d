// How a round changes the curve, and how it looks after the peaks.

import parallel
import ./barycenter { Fit, Track, averaged }
import ./options { Options }
import ./path { Pair, runs_forward }
import ./peaks { Peak, Turn, is_top, turns_of }
import ./series { Series, is_grid, value_at }

// For each channel and sample of a track, whether it's at a top.
type Turns = List<List<Turn?>>

// Where a peak has fewer steps than samples, the cheapest alignment may put a recording's top this
// many steps from the curve's.
const max_top_drift = 8

// Returns the next curve. That's the mean at each step, except that the flanks which are matched
// with a peak's top can't drag it below a height that every recording reaches, or move it from one
// that they all share.
pub fn updated(tracks: [Track], fit: Fit, peaks: [Peak], options: Options) -> Series {
  claim result.is_sized_like(fit.curve)
  claim if fit.aligns(tracks) {
    every peak in peaks {
      is_kept(peak, tracks, fit.paths, fit.curve.channels, result.channels)
    }
  }

  var channels = averaged(tracks, fit, options.votes).channels
  drift = min(options.max_shift else max_top_drift, max_top_drift)
  turns = if peaks.any(peak => peak.is_shared) {
    parallel.map(tracks, track => turns_in(track))
  } else {
    []
  }

  for at, peak in peaks {
    invariant if fit.aligns(tracks) {
      every done in peaks[..at] {
        is_kept(done, tracks, fit.paths, fit.curve.channels, channels)
      }
    }

    edit value = channels[peak.channel][peak.at]
    if peak.is_shared and is_in_all(tracks, turns, fit, peak, drift) {
      value = fit.curve.channels[peak.channel][peak.at]
    } else {
      reached = reached_by_all(tracks, fit, peak)
      if not peak.turn.reaches(value, reached) { value = reached }
    }
  }

  Series(channels)
}

// Whether a peak is still at any height that the old curve and every track have at its step. The
// pairs say which of each track's samples are there.
pub spec fn is_kept(
  peak: Peak,
  tracks: [Track],
  pairs: [List<Pair>],
  before: [List<F64>],
  after: [List<F64>],
) -> Bool {
  (was, is_now) = (value_at(before, peak.channel, peak.at), value_at(after, peak.channel, peak.at))
  (every height: F64 {
    if peak.turn.reaches(was, height) and all_reach(height, peak, tracks, pairs) {
      peak.turn.reaches(is_now, height)
    }
  }) and if peak.is_shared and all_have(was, peak, tracks, pairs) { is_now == was }
}

spec fn all_reach(height: F64, peak: Peak, tracks: [Track], pairs: [List<Pair>]) -> Bool {
  pairs.size == tracks.size and every at, track in tracks {
    any pair in pairs[at] {
      pair.step == peak.at
        and peak.turn.reaches(value_at(track.series.channels, peak.channel, pair.sample), height)
    }
  }
}

spec fn all_have(height: F64, peak: Peak, tracks: [Track], pairs: [List<Pair>]) -> Bool {
  pairs.size == tracks.size > 0 and every at, track in tracks {
    any pair in pairs[at] {
      pair.step == peak.at
        and value_at(track.series.channels, peak.channel, pair.sample) == height
        and is_top(track.series.channels[peak.channel], pair.sample, peak.turn)
    }
  }
}

// An alignment has every anchor, so what one round keeps includes what the anchors are owed.
pub proof fn stays_kept(
  peak: Peak,
  tracks: [Track],
  fit: Fit,
  first: [List<F64>],
  next: [List<F64>],
) {
  spec anchors = tracks.map(track => track.anchors)

  require fit.aligns(tracks), is_kept(peak, tracks, anchors, first, fit.curve.channels)
  require is_kept(peak, tracks, fit.paths, fit.curve.channels, next)

  claim is_kept(peak, tracks, anchors, first, next)

  prove every height: F64 {
    if all_reach(height, peak, tracks, anchors) { all_reach(height, peak, tracks, fit.paths) }
  }
}

// The height that the curve and every track reach at a peak's step.
fn reached_by_all(tracks: [Track], fit: Fit, peak: Peak) -> F64 {
  spec was = value_at(fit.curve.channels, peak.channel, peak.at)
  claim if was == was { peak.turn.reaches(was, result) }
  claim every height: F64 {
    if fit.aligns(tracks)
        and peak.turn.reaches(was, height)
        and all_reach(height, peak, tracks, fit.paths) {
      peak.turn.reaches(result, height)
    }
  }

  var reached = fit.curve.channels[peak.channel][peak.at]
  for at, track in tracks {
    samples = track.series.channels[peak.channel]
    top = top_of(samples, pairs_near(fit.paths[at], peak.at, 0), peak.turn)
    if peak.turn.reaches(reached, top) { reached = top }
  }

  reached
}

// The highest of the pairs' samples, or for a dip the lowest.
fn top_of(samples: [F64], pairs: [Pair], turn: Turn) -> F64 {
  claim every pair in pairs {
    pair.sample < samples.size
      and (turn.reaches(result, samples[pair.sample])
        or samples[pair.sample] != samples[pair.sample]
        or result != result)
  }

  first = pairs.first() else panic("an alignment covers every step")
  var top = samples[first.sample]
  for pair in pairs {
    if turn.reaches(samples[pair.sample], top) { top = samples[pair.sample] }
  }

  top
}

fn turns_in(track: Track) -> Turns { track.series.channels.map(samples => turns_of(samples)) }

// Whether every track's own top at a peak has just the curve's height. That's a top which is
// matched with the peak's step, or failing that, one that has drifted from it.
fn is_in_all(tracks: [Track], turns: [Turns], fit: Fit, peak: Peak, drift: Size) -> Bool {
  proved require turns.size == tracks.size
    and every at, track in tracks { identical(turns[at], turns_in(track)) }
  claim if fit.aligns(tracks)
      and all_have(value_at(fit.curve.channels, peak.channel, peak.at), peak, tracks, fit.paths) {
    result
  }

  curve = fit.curve.channels[peak.channel]
  for at, track in tracks {
    (samples, turn_at) = (track.series.channels[peak.channel], turns[at][peak.channel])
    tops = pairs_near(fit.paths[at], peak.at, 0).filter(pair => turn_at[pair.sample] == peak.turn)
    if tops.any(pair => samples[pair.sample] == curve[peak.at]) { continue }

    // A top of another height, or a marked turn of the other kind, is what the track has instead.
    marks = pairs_near(track.anchors, peak.at, 0)
    if not tops.is_empty() or marks.any(mark => turn_at[mark.sample] is not none) { return false }

    // A top that's matched with a higher step belongs to another peak.
    runs = pairs_near(fit.paths[at], peak.at, drift).chunks_by(pair => samples[pair.sample])
    has_drifted = runs.any(run => {
      turn_at[run[0].sample] == peak.turn
        and samples[run[0].sample] == curve[peak.at]
        and run.all(pair => peak.turn.reaches(curve[peak.at], curve[pair.step]))
    })

    if not has_drifted { return false }
  }

  true
}

fn pairs_near(pairs: [Pair], step: Size, drift: Size) -> [Pair] {
  claim if runs_forward(pairs) {
    every pair in pairs {
      if pair.step == step { result.has(pair) }
    }
  }

  from = pairs.partition_point(pair => pair.step < step - drift)
  to = pairs.partition_point(pair => pair.step <= step + drift)
  pairs[from..to]
}

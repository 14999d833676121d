// How a round changes the curve, and how it looks after the peaks.

import ./fit { Fit, averaged }
import ./holding { all_have, held_peaks }
import ./options { Options }
import ./path { Pair, pairs_at }
import ./peaks { Peak, Turn }
import ./series { Series, value_at }
import ./track { Track }

// Returns the next curve. That's the mean at each step, except that the flanks which are matched
// with a peak's top can't drag it below a height that every recording reaches, or move it from one
// that they all share.
pub fn updated(tracks: [Track], fit: Fit, peaks: [Peak], options: Options) -> Series {
  claim result.is_sized_like(fit.curve)
  claim if fit.aligns(tracks) {
    every peak in peaks {
      is_kept(peak, tracks, fit.paths, fit.curve.channels, result.channels)
    }
  }

  var channels = averaged(tracks, fit, options.votes).channels
  is_held = held_peaks(tracks, fit, peaks, options.max_shift)
  for at, peak in peaks {
    invariant if fit.aligns(tracks) {
      every done in peaks[..at] {
        is_kept(done, tracks, fit.paths, fit.curve.channels, channels)
      }
    }

    edit value = channels[peak.channel][peak.at]
    if is_held[at] {
      value = fit.curve.channels[peak.channel][peak.at]
    } else {
      reached = reached_by_all(tracks, fit, peak)
      if not peak.turn.reaches(value, reached) { value = reached }
    }
  }

  Series(channels)
}

// Whether a peak is still at any height that the old curve and every track have at its step. The
// pairs say which of each track's samples are there.
pub spec fn is_kept(
  peak: Peak,
  tracks: [Track],
  pairs: [List<Pair>],
  before: [List<F64>],
  after: [List<F64>],
) -> Bool {
  (was, is_now) = (value_at(before, peak.channel, peak.at), value_at(after, peak.channel, peak.at))
  (every height: F64 {
    if peak.turn.reaches(was, height) and all_reach(height, peak, tracks, pairs) {
      peak.turn.reaches(is_now, height)
    }
  }) and if peak.is_shared and all_have(was, peak, tracks, pairs) { is_now == was }
}

spec fn all_reach(height: F64, peak: Peak, tracks: [Track], pairs: [List<Pair>]) -> Bool {
  pairs.size == tracks.size and every at, track in tracks {
    any pair in pairs[at] {
      pair.step == peak.at
        and peak.turn.reaches(value_at(track.series.channels, peak.channel, pair.sample), height)
    }
  }
}

// An alignment has every anchor, so what one round keeps includes what the anchors are owed.
pub proof fn stays_kept(
  peak: Peak,
  tracks: [Track],
  fit: Fit,
  first: [List<F64>],
  next: [List<F64>],
) {
  spec anchors = tracks.map(track => track.anchors)

  require fit.aligns(tracks), is_kept(peak, tracks, anchors, first, fit.curve.channels)
  require is_kept(peak, tracks, fit.paths, fit.curve.channels, next)

  claim is_kept(peak, tracks, anchors, first, next)

  // Any height that the anchors reach, the alignments reach too.
  prove every height: F64 {
    if all_reach(height, peak, tracks, anchors) { all_reach(height, peak, tracks, fit.paths) }
  }
}

// The height that the curve and every track reach at a peak's step.
fn reached_by_all(tracks: [Track], fit: Fit, peak: Peak) -> F64 {
  spec was = value_at(fit.curve.channels, peak.channel, peak.at)
  claim if was == was { peak.turn.reaches(was, result) }
  claim every height: F64 {
    if fit.aligns(tracks)
        and peak.turn.reaches(was, height)
        and all_reach(height, peak, tracks, fit.paths) {
      peak.turn.reaches(result, height)
    }
  }

  var reached = fit.curve.channels[peak.channel][peak.at]
  for at, track in tracks {
    samples = track.series.channels[peak.channel]
    top = top_of(samples, pairs_at(fit.paths[at], peak.at), peak.turn)
    if peak.turn.reaches(reached, top) { reached = top }
  }

  reached
}

// The highest of the pairs' samples, or for a dip the lowest.
fn top_of(samples: [F64], pairs: [Pair], turn: Turn) -> F64 {
  claim every pair in pairs {
    pair.sample < samples.size
      and (turn.reaches(result, samples[pair.sample])
        or samples[pair.sample] != samples[pair.sample]
        or result != result)
  }

  first = pairs.first() else panic("an alignment covers every step")
  var top = samples[first.sample]
  for pair in pairs {
    if turn.reaches(samples[pair.sample], top) { top = samples[pair.sample] }
  }

  top
}

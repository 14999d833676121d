// Decides which shared peaks a round holds at their height.
//
// A peak is shared if every recording has a top of its height somewhere. But that may be the top of
// another peak, so it's held only while each recording's own top has that height.

import parallel
import ./fit { Fit }
import ./path { Pair, pairs_at, pairs_between }
import ./peaks { Peak, Turn, is_top, turns_of }
import ./series { value_at }
import ./track { Track }

// Where a peak has fewer steps than samples, the cheapest alignment may put a recording's top this
// many steps from the curve's.
const max_top_drift = 8

// For each channel and sample of a track, whether it's at a top.
type Turns = List<List<Turn?>>

// For each peak, whether it's held.
pub fn held_peaks(tracks: [Track], fit: Fit, peaks: [Peak], max_shift: Size?) -> List<Bool> {
  claim result.size == peaks.size
  claim if fit.aligns(tracks) {
    every at, peak in peaks {
      height = value_at(fit.curve.channels, peak.channel, peak.at)
      if peak.is_shared and all_have(height, peak, tracks, fit.paths) { result[at] }
    }
  }

  // Finding the turns takes a pass over every sample, and real recordings seldom share a peak.
  if not peaks.any(peak => peak.is_shared) { return List.filled(peaks.size, false) }

  turns = parallel.map(tracks, track => turns_in(track))
  drift = min(max_shift else max_top_drift, max_top_drift)
  peaks.map(peak => peak.is_shared and own_tops_agree(tracks, turns, fit, peak, drift))
}

fn turns_in(track: Track) -> Turns { track.series.channels.map(samples => turns_of(samples)) }

// Whether every track's own top at a peak has just the curve's height.
fn own_tops_agree(tracks: [Track], turns: [Turns], fit: Fit, peak: Peak, drift: Size) -> Bool {
  proved require turns.size == tracks.size
    and every at, track in tracks { identical(turns[at], turns_in(track)) }
  claim if fit.aligns(tracks)
      and all_have(value_at(fit.curve.channels, peak.channel, peak.at), peak, tracks, fit.paths) {
    result
  }

  for at, track in tracks {
    trace = Trace {
      samples: track.series.channels[peak.channel],
      turns: turns[at][peak.channel],
      path: fit.paths[at],
      anchors: track.anchors,
    }

    if not trace.own_top_agrees(peak, fit.curve.channels[peak.channel], drift) { return false }
  }

  true
}

// One channel of a track, and how it's aligned.
data Trace { samples: [F64], turns: [Turn?], path: [Pair], anchors: [Pair] }

// Its own top is one that's matched with the peak's step. Failing that, it's one that has drifted
// from there, unless a landmark says that the track has something else in its place.
fn Trace.own_top_agrees(self, peak: Peak, curve: [F64], drift: Size) -> Bool {
  tops = pairs_at(@path, peak.at).filter(pair => @turns[pair.sample] == peak.turn)
  if not tops.is_empty() {
    return tops.any(pair => @samples[pair.sample] == curve[peak.at])
  }

  not @marks_a_turn(peak.at) and @has_drifted_top(peak, curve, drift)
}

fn Trace.marks_a_turn(self, step: Size) -> Bool {
  pairs_at(@anchors, step).any(mark => @turns[mark.sample] is not none)
}

// Whether it has a top of the peak's height at a nearby step. One that's matched with a higher step
// belongs to another peak.
fn Trace.has_drifted_top(self, peak: Peak, curve: [F64], drift: Size) -> Bool {
  height = curve[peak.at]
  nearby = pairs_between(@path, peak.at - drift, peak.at + drift)
  nearby.chunks_by(pair => @samples[pair.sample]).any(run => {
    @turns[run[0].sample] == peak.turn
      and @samples[run[0].sample] == height
      and run.all(pair => peak.turn.reaches(height, curve[pair.step]))
  })
}

// Whether each track has a top of just this height at the peak's step. The pairs say which of its
// samples are there.
pub spec fn all_have(height: F64, peak: Peak, tracks: [Track], pairs: [List<Pair>]) -> Bool {
  pairs.size == tracks.size > 0 and every at, track in tracks {
    any pair in pairs[at] {
      pair.step == peak.at
        and value_at(track.series.channels, peak.channel, pair.sample) == height
        and is_top(track.series.channels[peak.channel], pair.sample, peak.turn)
    }
  }
}

// Chooses the recording to start from, by trying a few as the curve.

import ./fit { Fit }
import ./noise { Noise }
import ./order { Order }
import ./pacing { Pacing }
import ./peaks { CommonHeights }
import ./placing { Placed, place_landmarks }
import ./recording { Recording }
import ./resampling { step_at, stretched }
import ./routes { Warping }
import ./series { Series, lower_median }
import ./swings { lost_swing }
import ./track { Track }

// Trying a recording as the start costs as much as a round, so only this many are tried.
const candidate_count = 8

// A trial is passed over if it loses a swing of over this many times the size that's usual.
const odd_loss_factor = 2.0

// How all the recordings fit one of them, and where that puts the landmarks and the peaks.
pub data Trial { fit: Fit, landmarks: Map<Text, Size>, pacing: Pacing }

// Returns the trial of the recording that's most like the others.
pub fn best_trial(
  recordings: [Recording],
  order: Order,
  common: [CommonHeights],
  noises: [Noise],
  steps: Size,
  warping: Warping,
) -> Trial {
  proved require every recording in recordings {
    recording.channels.size == recordings[0].channels.size
  }

  claim result.fit.curve.channels.size == recordings[0].channels.size

  var trials = candidates(recordings, steps)
    .map(at => Trial(recordings[at], recordings, order, common, noises, steps, warping))
  trials.swap_remove(find_best(trials, recordings, noises, warping.weights))
}

// Returns the positions of the recordings to try. Those with many landmarks and about the right
// length make the best starts, but the very first few may be just the odd ones. So they're taken
// evenly from the better half. Names settle ties, so the list's order doesn't.
fn candidates(recordings: [Recording], steps: Size) -> List<Int> {
  var ranked = List.filled_by(recordings.size, at => at)
  ranked.sort_by(at => {
    recording = recordings[at]
    (-recording.landmarks.size, (recording.length() - steps).abs(), recordings[at].name[..])
  })

  count = min(candidate_count, ranked.size)
  pool = max(count, ranked.size / 2)
  List.filled_by(count, at => ranked[at * pool / count])
}

fn Trial.new(
  candidate: Recording,
  recordings: [Recording],
  order: Order,
  common: [CommonHeights],
  noises: [Noise],
  steps: Size,
  warping: Warping,
) -> Trial {
  claim result.fit.curve.channels.size == candidate.channels.size
    and result.fit.curve.length == steps
  claim result.pacing.pins_peaks(steps)
    and result.pacing.is_restored(candidate.channels, result.fit.curve.channels)

  series = Series(candidate.channels)
  times = List.filled_by(series.length, sample => F64(sample) / F64(series.length - 1))
  marks = Set.of(candidate.landmarks.map(landmark => landmark.sample))
  pacing = Pacing(series, times, steps, marks, common, noises)
  own = Map.of(candidate.landmarks, landmark => {
    (landmark.name, step_at(pacing.times[landmark.sample], steps))
  })

  var track = Track(candidate, own)
  track.anchors = (track.anchors + pacing.pins).sorted_by(anchor => (anchor.sample, anchor.step))
  curve = pacing.restore(series, stretched(track, steps).channels)
  Placed { landmarks, fit } = place_landmarks(recordings, order, own, curve, warping)
  Trial { fit, landmarks, pacing }
}

// Finds the cheapest trial, leaving out any that lacks a feature which the other trials have.
fn find_best(trials: [Trial], recordings: [Recording], noises: [Noise], weights: [F64]) -> Size {
  // Most often the cheapest lacks nothing, and the others needn't be looked at.
  cheapest = trials.find_min_by(trial => trial.fit.total_cost()) else panic("there's a recording")
  if lost_swing(recordings, trials[cheapest].fit, noises, weights) == 0.0 { return cheapest }

  losses = trials.map(trial => lost_swing(recordings, trial.fit, noises, weights))
  allowed = odd_loss_factor * lower_median(losses)
  ranks = List.filled_by(trials.size, at => (losses[at] > allowed, trials[at].fit.total_cost()))
  ranks.find_min_by(rank => rank) else panic("there's a recording")
}

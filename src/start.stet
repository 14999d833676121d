// Finds the curve that the rounds start from, and the step of each landmark.

import ./barycenter { Fit, Track, averaged }
import ./noise { Noise }
import ./options { Options }
import ./order { Order }
import ./pacing { Pacing }
import ./peaks { CommonHeights, Peak }
import ./recording { Recording }
import ./resampling { at_even_times, samples_by_step, step_at, stretched }
import ./routes { Warping }
import ./series { Series, is_upper_median, lower_median, upper_median }
import ./swings { lost_swing }
import ./ties { Untied, untie }
import ./timing { Timing }
import ./update { updated }

// Trying a recording as the start costs as much as a round, so only this many are tried.
const candidate_count = 8

// A trial is passed over if it loses a swing of over this many times the size that's usual.
const odd_loss_factor = 2.0

// The landmarks stay at these steps in every round, so that the rounds' costs can be compared. So
// do the peaks.
pub data Start { curve: Series, landmarks: Map<Text, Size>, peaks: List<Peak> }

// Averages the recordings as they align with the one that's most like the others. A point-by-point
// mean would be a worse start, since the rounds seldom merge its smeared peaks.
pub fn Start.new(
  recordings: [Recording],
  order: Order,
  noises: [Noise],
  warping: Warping,
  options: Options,
) -> Start {
  proved require recordings.size > 0 and every recording in recordings {
    recording.channels.size == recordings[0].channels.size > 0 and recording.channels[0].size >= 2
  }

  claim result.curve.channels.size == recordings[0].channels.size
  claim has_right_length(result.curve.length, recordings, options)

  steps = options.steps else upper_median(recordings.map(recording => recording.length()))
  common =
    List.filled_by(recordings[0].channels.size, channel => CommonHeights(recordings, channel))
  loose = between_recordings(warping, steps)
  trials = candidates(recordings, steps)
    .map(at => Trial(recordings[at], recordings, order, common, noises, steps, loose))
  best = trials[find_best(trials, recordings, noises, warping.weights)]
  tracks = recordings.map(recording => Track(recording, best.landmarks))
  mean = Start {
    curve: updated(tracks, best.fit, best.pacing.peaks, options),
    landmarks: best.landmarks,
    peaks: best.pacing.peaks,
  }

  untied = untie(mean.landmarks, steps, recordings)
  pinned = best.pacing.pins.flat_map(pin => untied.repeats_of(pin.step))
  mean.lengthened(untied).retimed(steps, pinned, recordings, common, noises, loose, options)
}

// The length is the one that was asked for, or else the median. Of two middle lengths, that's the
// greater.
pub spec fn has_right_length(length: Int, recordings: [Recording], options: Options) -> Bool {
  if options.steps is some(steps) { return length == steps }
  is_upper_median(length, recordings.map(recording => recording.channels[0].size))
}

// Until it's retimed, the curve has one recording's timing. Two peaks that can each be shifted to
// the typical time may be twice that far from each other.
fn between_recordings(warping: Warping, steps: Size) -> Warping {
  shift = warping.max_shift else return warping
  Warping { ..warping, max_shift: 2 * min(shift, steps) }
}

fn Start.lengthened(self, untied: Untied) -> Start {
  claim result.curve.channels.size == @curve.channels.size

  // Of a top's repeats, it isn't known which has the height that the recordings share.
  peaks = @peaks.flat_map(peak => {
    repeats = untied.repeats_of(peak.at)
    repeats.map(at => Peak { ..peak, at, is_shared: peak.is_shared and repeats.size == 1 })
  })

  Start {
    curve: Series(@curve.channels.map(values => untied.origins.map(step => values[step]))),
    landmarks: untied.landmarks,
    peaks,
  }
}

// The rounds change a curve's values but hardly its timing, which so far is that of one recording.
// This moves each step to the time when the recordings typically reach it, and resamples the curve.
fn Start.retimed(
  self,
  steps: Size,
  pinned: [Size],
  recordings: [Recording],
  common: [CommonHeights],
  noises: [Noise],
  warping: Warping,
  options: Options,
) -> Start {
  proved require steps >= 2
  claim result.curve.channels.size == @curve.channels.size and result.curve.length == steps

  tracks = recordings.map(recording => Track(recording, @landmarks))
  fit = Fit(tracks, @curve, warping)
  times = Timing(tracks, fit, noises, warping.weights, pinned).typical
  mean = updated(tracks, fit, @peaks, options)
  marks = Set.of(@landmarks.map((_, step) => Int(step)))

  // If the rest beside a marked top got no step, the top may not look like one any more.
  marked_tops = @peaks.filter(peak => peak.is_shared and marks.has(peak.at))
  pacing = Pacing(mean, times, steps, marks, common, noises, marked_tops)
  sample_counts = if pacing.peaks.is_empty() { none } else { some(samples_by_step(fit)) }
  Start {
    curve: pacing.restore(
      mean,
      mean.channels.map(values => at_even_times(values, pacing.times, steps, sample_counts)),
    ),
    landmarks: Map.of_pairs(
      @landmarks.map((name, step) => (name, step_at(pacing.times[step], steps)))
    ),
    peaks: pacing.peaks,
  }
}

// How all the recordings fit one of them, and where that puts the landmarks and the peaks.
data Trial { fit: Fit, landmarks: Map<Text, Size>, pacing: Pacing }

fn Trial.new(
  candidate: Recording,
  recordings: [Recording],
  order: Order,
  common: [CommonHeights],
  noises: [Noise],
  steps: Size,
  warping: Warping,
) -> Trial {
  claim result.fit.curve.channels.size == candidate.channels.size
    and result.fit.curve.length == steps
  claim result.pacing.pins_peaks(steps)
    and result.pacing.is_restored(candidate.channels, result.fit.curve.channels)

  series = Series(candidate.channels)
  times = List.filled_by(series.length, sample => F64(sample) / F64(series.length - 1))
  marks = Set.of(candidate.landmarks.map(landmark => landmark.sample))
  pacing = Pacing(series, times, steps, marks, common, noises)
  own = Map.of(candidate.landmarks, landmark => {
    (landmark.name, step_at(pacing.times[landmark.sample], steps))
  })

  var track = Track(candidate, own)
  track.anchors = (track.anchors + pacing.pins).sorted_by(anchor => (anchor.sample, anchor.step))
  curve = pacing.restore(series, stretched(track, steps).channels)
  var fit = Fit(recordings.map(recording => partly_anchored(recording, own)), curve, warping)
  landmarks = order.arrange(landmark_steps(recordings, fit, own))

  // Otherwise a candidate with fewer landmarks would win just by holding the others to less.
  if landmarks.size > own.size {
    fit = Fit(recordings.map(recording => Track(recording, landmarks)), curve, warping)
  }

  Trial { fit, landmarks, pacing }
}

// Finds the cheapest trial, leaving out any that lacks a feature which the other trials have.
fn find_best(trials: [Trial], recordings: [Recording], noises: [Noise], weights: [F64]) -> Size {
  // Most often the cheapest lacks nothing, and the others needn't be looked at.
  cheapest = trials.find_min_by(trial => trial.fit.total_cost()) else panic("there's a recording")
  if lost_swing(recordings, trials[cheapest].fit, noises, weights) == 0.0 { return cheapest }

  losses = trials.map(trial => lost_swing(recordings, trial.fit, noises, weights))
  allowed = odd_loss_factor * lower_median(losses)
  ranks = List.filled_by(trials.size, at => (losses[at] > allowed, trials[at].fit.total_cost()))
  ranks.find_min_by(rank => rank) else panic("there's a recording")
}

// Leaves out the landmarks that have no step yet.
fn partly_anchored(recording: Recording, steps: Map<Text, Size>) -> Track {
  landmarks = recording.landmarks.filter(landmark => steps.has(landmark.name))
  Track(Recording { ..recording, landmarks }, steps)
}

// Returns the positions of the recordings to try. Those with many landmarks and about the right
// length make the best starts, but the very first few may be just the odd ones. So they're taken
// evenly from the better half. Names settle ties, so the list's order doesn't.
fn candidates(recordings: [Recording], steps: Size) -> List<Int> {
  var ranked = List.filled_by(recordings.size, at => at)
  ranked.sort_by(at => {
    recording = recordings[at]
    (-recording.landmarks.size, (recording.length() - steps).abs(), recordings[at].name[..])
  })

  count = min(candidate_count, ranked.size)
  pool = max(count, ranked.size / 2)
  List.filled_by(count, at => ranked[at * pool / count])
}

// A landmark that the trial's own recording doesn't mark goes where the others' marks were aligned.
fn landmark_steps(recordings: [Recording], fit: Fit, own: Map<Text, Size>) -> Map<Text, Size> {
  var found = Map<Text, List<Size>>()
  for at, recording in recordings {
    runs = fit.paths[at].chunks_by(pair => pair.sample)
    for landmark in recording.landmarks {
      aligned = upper_median(runs[landmark.sample].map(pair => pair.step))
      found.get_or_insert(landmark.name, []).push(own.get(landmark.name) else aligned)
    }
  }

  Map.of_pairs(found.map((name, steps) => (name, upper_median(steps))))
}

// Finds the curve that the rounds start from, and the step of each landmark.

import ./barycenter { Fit, Track }
import ./noise { Noise }
import ./options { Options }
import ./order { Order }
import ./pacing { Pacing }
import ./peaks { CommonHeights, Peak }
import ./recording { Recording }
import ./resampling { at_even_times, samples_by_step, step_at }
import ./routes { Warping }
import ./series { Series, is_upper_median, upper_median }
import ./ties { Untied, untie }
import ./timing { Timing }
import ./trials { best_trial }
import ./update { updated }

// The landmarks stay at these steps in every round, so that the rounds' costs can be compared. So
// do the peaks.
pub data Start { curve: Series, landmarks: Map<Text, Size>, peaks: List<Peak> }

// Averages the recordings as they align with the one that's most like the others. A point-by-point
// mean would be a worse start, since the rounds seldom merge its smeared peaks.
pub fn Start.new(
  recordings: [Recording],
  order: Order,
  noises: [Noise],
  warping: Warping,
  options: Options,
) -> Start {
  proved require recordings.size > 0 and every recording in recordings {
    recording.channels.size == recordings[0].channels.size > 0 and recording.channels[0].size >= 2
  }

  claim result.curve.channels.size == recordings[0].channels.size
  claim has_right_length(result.curve.length, recordings, options)

  steps = options.steps else upper_median(recordings.map(recording => recording.length()))
  common =
    List.filled_by(recordings[0].channels.size, channel => CommonHeights(recordings, channel))
  loose = between_recordings(warping, steps)
  best = best_trial(recordings, order, common, noises, steps, loose)
  tracks = recordings.map(recording => Track(recording, best.landmarks))
  mean = Start {
    curve: updated(tracks, best.fit, best.pacing.peaks, options),
    landmarks: best.landmarks,
    peaks: best.pacing.peaks,
  }

  untied = untie(mean.landmarks, steps, recordings)
  pinned = best.pacing.pins.flat_map(pin => untied.repeats_of(pin.step))
  mean.lengthened(untied).retimed(steps, pinned, recordings, common, noises, loose, options)
}

// The length is the one that was asked for, or else the median. Of two middle lengths, that's the
// greater.
pub spec fn has_right_length(length: Int, recordings: [Recording], options: Options) -> Bool {
  if options.steps is some(steps) { return length == steps }
  is_upper_median(length, recordings.map(recording => recording.channels[0].size))
}

// Until it's retimed, the curve has one recording's timing. Two peaks that can each be shifted to
// the typical time may be twice that far from each other.
fn between_recordings(warping: Warping, steps: Size) -> Warping {
  shift = warping.max_shift else return warping
  Warping { ..warping, max_shift: 2 * min(shift, steps) }
}

fn Start.lengthened(self, untied: Untied) -> Start {
  claim result.curve.channels.size == @curve.channels.size

  // Of a top's repeats, it isn't known which has the height that the recordings share.
  peaks = @peaks.flat_map(peak => {
    repeats = untied.repeats_of(peak.at)
    repeats.map(at => Peak { ..peak, at, is_shared: peak.is_shared and repeats.size == 1 })
  })

  Start {
    curve: Series(@curve.channels.map(values => untied.origins.map(step => values[step]))),
    landmarks: untied.landmarks,
    peaks,
  }
}

// The rounds change a curve's values but hardly its timing, which so far is that of one recording.
// This moves each step to the time when the recordings typically reach it, and resamples the curve.
fn Start.retimed(
  self,
  steps: Size,
  pinned: [Size],
  recordings: [Recording],
  common: [CommonHeights],
  noises: [Noise],
  warping: Warping,
  options: Options,
) -> Start {
  proved require steps >= 2
  claim result.curve.channels.size == @curve.channels.size and result.curve.length == steps

  tracks = recordings.map(recording => Track(recording, @landmarks))
  fit = Fit(tracks, @curve, warping)
  times = Timing(tracks, fit, noises, warping.weights, pinned).typical
  mean = updated(tracks, fit, @peaks, options)
  marks = Set.of(@landmarks.map((_, step) => Int(step)))

  // If the rest beside a marked top got no step, the top may not look like one any more.
  marked_tops = @peaks.filter(peak => peak.is_shared and marks.has(peak.at))
  pacing = Pacing(mean, times, steps, marks, common, noises, marked_tops)
  sample_counts = if pacing.peaks.is_empty() { none } else { some(samples_by_step(fit)) }
  Start {
    curve: pacing.restore(
      mean,
      mean.channels.map(values => at_even_times(values, pacing.times, steps, sample_counts)),
    ),
    landmarks: Map.of_pairs(
      @landmarks.map((name, step) => (name, step_at(pacing.times[step], steps)))
    ),
    peaks: pacing.peaks,
  }
}

// A curve with its landmarks and peaks, and how it's moved to the recordings' typical timing.

import ./fit { Fit }
import ./noise { Noise }
import ./options { Options }
import ./pacing { Pacing }
import ./peaks { CommonHeights, Peak }
import ./recording { Recording }
import ./resampling { at_even_times, samples_by_step, step_at }
import ./routes { Warping }
import ./series { Series }
import ./ties { Untied }
import ./timing { Timing }
import ./track { Track }
import ./update { updated }

// Once the rounds begin, the landmarks stay at these steps, so that the rounds' costs can be
// compared. So do the peaks.
pub data Template { curve: Series, landmarks: Map<Text, Size>, peaks: List<Peak> }

// Repeats the steps that landmarks were tied at, so that retiming can part them.
pub fn Template.lengthened(self, untied: Untied) -> Template {
  claim result.curve.channels.size == @curve.channels.size

  // Of a top's repeats, it isn't known which has the height that the recordings share.
  peaks = @peaks.flat_map(peak => {
    repeats = untied.repeats_of(peak.at)
    repeats.map(at => Peak { ..peak, at, is_shared: peak.is_shared and repeats.size == 1 })
  })

  Template {
    curve: Series(@curve.channels.map(values => untied.origins.map(step => values[step]))),
    landmarks: untied.landmarks,
    peaks,
  }
}

// The rounds change a curve's values but hardly its timing, which so far is that of one recording.
// This moves each step to the time when the recordings typically reach it, and resamples the curve.
// Time is read at the pinned steps, however little the curve moves there.
pub fn Template.retimed(
  self,
  steps: Size,
  pinned: [Size],
  recordings: [Recording],
  common: [CommonHeights],
  noises: [Noise],
  warping: Warping,
  options: Options,
) -> Template {
  proved require steps >= 2
  claim result.curve.channels.size == @curve.channels.size and result.curve.length == steps

  tracks = recordings.map(recording => Track(recording, @landmarks))
  fit = Fit(tracks, @curve, warping)
  times = Timing(tracks, fit, noises, warping.weights, pinned).typical
  mean = updated(tracks, fit, @peaks, options)
  marks = Set.of(@landmarks.map((_, step) => Int(step)))

  // If the rest beside a marked top got no step, the top may not look like one any more.
  marked_tops = @peaks.filter(peak => peak.is_shared and marks.has(peak.at))
  pacing = Pacing(mean, times, steps, marks, common, noises, marked_tops)
  sample_counts = if pacing.peaks.is_empty() { none } else { some(samples_by_step(fit)) }
  Template {
    curve: pacing.restore(
      mean,
      mean.channels.map(values => at_even_times(values, pacing.times, steps, sample_counts)),
    ),
    landmarks: Map.of_pairs(
      @landmarks.map((name, step) => (name, step_at(pacing.times[step], steps)))
    ),
    peaks: pacing.peaks,
  }
}

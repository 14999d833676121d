// Finds the template that the rounds start from.

import ./noise { Noise }
import ./options { Options }
import ./order { Order }
import ./peaks { CommonHeights }
import ./recording { Recording }
import ./routes { Warping }
import ./series { is_upper_median, upper_median }
import ./template { Template }
import ./ties { untie }
import ./track { Track }
import ./trials { best_trial }
import ./update { updated }

// Averages the recordings as they align with the one that's most like the others. A point-by-point
// mean would be a worse start, since the rounds seldom merge its smeared peaks.
pub fn first_template(
  recordings: [Recording],
  order: Order,
  noises: [Noise],
  warping: Warping,
  options: Options,
) -> Template {
  proved require recordings.size > 0 and every recording in recordings {
    recording.channels.size == recordings[0].channels.size > 0 and recording.channels[0].size >= 2
  }

  claim result.curve.channels.size == recordings[0].channels.size
  claim has_right_length(result.curve.length, recordings, options)

  steps = options.steps else upper_median(recordings.map(recording => recording.length()))
  common =
    List.filled_by(recordings[0].channels.size, channel => CommonHeights(recordings, channel))
  loose = between_recordings(warping, steps)
  best = best_trial(recordings, order, common, noises, steps, loose)
  tracks = recordings.map(recording => Track(recording, best.landmarks))
  mean = Template {
    curve: updated(tracks, best.fit, best.pacing.peaks, options),
    landmarks: best.landmarks,
    peaks: best.pacing.peaks,
  }

  untied = untie(mean.landmarks, steps, recordings)
  pinned = best.pacing.pins.flat_map(pin => untied.repeats_of(pin.step))
  mean.lengthened(untied).retimed(steps, pinned, recordings, common, noises, loose, options)
}

// The length is the one that was asked for, or else the median. Of two middle lengths, that's the
// greater.
pub spec fn has_right_length(length: Int, recordings: [Recording], options: Options) -> Bool {
  if options.steps is some(steps) { return length == steps }
  is_upper_median(length, recordings.map(recording => recording.channels[0].size))
}

// Until it's retimed, the curve has one recording's timing. Two peaks that can each be shifted to
// the typical time may be twice that far from each other.
fn between_recordings(warping: Warping, steps: Size) -> Warping {
  shift = warping.max_shift else return warping
  Warping { ..warping, max_shift: 2 * min(shift, steps) }
}

// Gives every landmark a step, on a curve that was made from one recording.

import ./fit { Fit }
import ./order { Order }
import ./recording { Recording }
import ./routes { Warping }
import ./series { Series, upper_median }
import ./track { Track }

// Each landmark's step, and how the recordings fit the curve when they're held to those.
pub data Placed { landmarks: Map<Text, Size>, fit: Fit }

// Takes the steps of the landmarks that the curve's own recording marks.
pub fn place_landmarks(
  recordings: [Recording],
  order: Order,
  own: Map<Text, Size>,
  curve: Series,
  warping: Warping,
) -> Placed {
  claim identical(result.fit.curve, curve)

  var fit = Fit(recordings.map(recording => partly_anchored(recording, own)), curve, warping)
  landmarks = order.arrange(landmark_steps(recordings, fit, own))

  // Otherwise a curve with fewer landmarks would cost less, just by holding the others to less.
  if landmarks.size > own.size {
    fit = Fit(recordings.map(recording => Track(recording, landmarks)), curve, warping)
  }

  Placed { landmarks, fit }
}

// Leaves out the landmarks that have no step yet.
fn partly_anchored(recording: Recording, steps: Map<Text, Size>) -> Track {
  landmarks = recording.landmarks.filter(landmark => steps.has(landmark.name))
  Track(Recording { ..recording, landmarks }, steps)
}

// A landmark that the curve's own recording doesn't mark goes where the others' marks were aligned.
fn landmark_steps(recordings: [Recording], fit: Fit, own: Map<Text, Size>) -> Map<Text, Size> {
  var found = Map<Text, List<Size>>()
  for at, recording in recordings {
    runs = fit.paths[at].chunks_by(pair => pair.sample)
    for landmark in recording.landmarks {
      aligned = upper_median(runs[landmark.sample].map(pair => pair.step))
      found.get_or_insert(landmark.name, []).push(own.get(landmark.name) else aligned)
    }
  }

  Map.of_pairs(found.map((name, steps) => (name, upper_median(steps))))
}

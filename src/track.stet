// A recording as it's aligned.

import ./path { Pair }
import ./recording { Recording }
import ./series { Series }

// A recording, and the pairs that its alignment has to include.
pub data Track { series: Series, anchors: List<Pair> }

// Anchors each of the recording's landmarks to its step.
pub fn Track.new(recording: Recording, landmark_steps: Map<Text, Size>) -> Track {
  claim identical(result.series.channels, recording.channels)
  claim joins_landmarks(result.anchors, recording, landmark_steps)

  var anchors = recording.landmarks.map(landmark => {
    Pair { sample: landmark.sample, step: landmark_steps[landmark.name] }
  })

  anchors.sort_by(anchor => (anchor.sample, anchor.step))
  Track { series: Series(recording.channels), anchors }
}

// Whether the pairs match each of the recording's landmarks with the step of that name.
pub spec fn joins_landmarks(pairs: [Pair], recording: Recording, steps: Map<Text, Size>) -> Bool {
  every landmark in recording.landmarks {
    steps.get(landmark.name) is some(step)
      and any pair in pairs { pair.sample == landmark.sample and pair.step == step }
  }
}

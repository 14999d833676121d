// Checks that a recording can be judged against a norm.

import ./problem { Flaw, Problem }
import ./recording { Landmark, Recording }

// Takes the norm's number of channels, and the step of each of its landmarks.
pub fn check_against(recording: Recording, channel_count: Size, steps: Map<Text, Size>)
    fails Problem {
  flaw = recording.flaw(channel_count) else landmark_flaw(recording.landmarks, steps) else return
  if flaw is :channel_count(found, expected) {
    fail :bad_recording(recording.name, :channels_unlike_norm(found, expected))
  }

  fail :bad_recording(recording.name, flaw)
}

fn landmark_flaw(landmarks: [Landmark], steps: Map<Text, Size>) -> Flaw? {
  if landmarks.first_where(landmark => not steps.has(landmark.name)) is some(unknown) {
    return :unknown_landmark(unknown.name)
  }

  // Those on one sample are put in the norm's order, so that they conflict with nothing.
  in_time = landmarks.sorted_by(landmark => (landmark.sample, steps[landmark.name]))
  for at in 1..in_time.size {
    (earlier, later) = (in_time[at - 1].name, in_time[at].name)
    if steps[earlier] > steps[later] { return :reversed_landmarks(earlier, later) }
  }

  none
}

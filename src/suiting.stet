// Checks that a recording can be judged against a norm.

import ./path { Pair, runs_forward }
import ./problem { Flaw, Problem }
import ./recording { Landmark, Recording }
import ./track { joins_landmarks }

// Takes the norm's number of channels, and the step of each of its landmarks.
pub fn check_against(recording: Recording, channel_count: Size, steps: Map<Text, Size>)
    fails Problem {
  claim succeeds == suits(recording, channel_count, steps)
  claim if fails problem { is_true_of(problem, recording, channel_count, steps) }

  flaw = recording.flaw(channel_count) else landmark_flaw(recording.landmarks, steps) else return
  if flaw is :channel_count(found, expected) {
    fail :bad_recording(recording.name, :channels_unlike_norm(found, expected))
  }

  fail :bad_recording(recording.name, flaw)
}

fn landmark_flaw(landmarks: [Landmark], steps: Map<Text, Size>) -> Flaw? {
  claim (result is none) == follow_steps(landmarks, steps)
  claim if result is some(flaw) { have_flaw(landmarks, flaw, steps) }

  if landmarks.first_where(landmark => not steps.has(landmark.name)) is some(unknown) {
    return :unknown_landmark(unknown.name)
  }

  // Those on one sample are put in the norm's order, so that they conflict with nothing.
  in_time = landmarks.sorted_by(landmark => (landmark.sample, steps[landmark.name]))
  for at in 1..in_time.size {
    invariant every last in 0..min(at, in_time.size) {
      every first in 0..last { steps[in_time[first].name] <= steps[in_time[last].name] }
    }

    (earlier, later) = (in_time[at - 1].name, in_time[at].name)
    if steps[earlier] > steps[later] { return :reversed_landmarks(earlier, later) }
  }

  none
}

// The rest is what the claims mean by a recording that can be judged, and by a true refusal.

pub spec fn suits(recording: Recording, channel_count: Int, steps: Map<Text, Size>) -> Bool {
  recording.is_usable(channel_count) and follow_steps(recording.landmarks, steps)
}

// Whether each landmark has a step, and no two are in the opposite order to theirs.
pub spec fn follow_steps(landmarks: [Landmark], steps: Map<Text, Size>) -> Bool {
  (every landmark in landmarks { steps.has(landmark.name) }) and every a in landmarks {
    every b in landmarks { not are_reversed(a, b, steps) }
  }
}

spec fn are_reversed(a: Landmark, b: Landmark, steps: Map<Text, Size>) -> Bool {
  a.sample < b.sample and steps.has(a.name) and steps.has(b.name) and steps[a.name] > steps[b.name]
}

// Whether the problem names the recording, and a flaw that it has.
pub spec fn is_true_of(
  problem: Problem,
  recording: Recording,
  channel_count: Int,
  steps: Map<Text, Size>,
) -> Bool {
  problem is :bad_recording(name, flaw) and name == recording.name and match flaw {
    :channel_count(_, _) => false  // That speaks of a first recording, and there's none here.
    :channels_unlike_norm(found, expected) => {
      found == recording.channels.size and expected == channel_count and found != expected
    }
    else => recording.has_flaw(flaw, channel_count) or have_flaw(recording.landmarks, flaw, steps)
  }
}

spec fn have_flaw(landmarks: [Landmark], flaw: Flaw, steps: Map<Text, Size>) -> Bool {
  match flaw {
    :unknown_landmark(name) => not steps.has(name) and any it in landmarks { it.name == name }
    :reversed_landmarks(earlier, later) => any a in landmarks {
      any b in landmarks {
        a.name == earlier and b.name == later and are_reversed(a, b, steps)
      }
    }
    else => false
  }
}

// Landmarks that an alignment has joined to their steps are in the order of those steps.
pub proof fn joined_ones_follow(pairs: [Pair], recording: Recording, steps: Map<Text, Size>) {
  require runs_forward(pairs), joins_landmarks(pairs, recording, steps)
  claim follow_steps(recording.landmarks, steps)
}

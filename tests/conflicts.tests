// Compares the search for conflicts with trying every order of the landmarks.

import random
import typicalshape { Landmark, Options, Recording, average }

const names: List<Text> = ["p", "q", "r", "s"]

fn is_before(recording: Recording, earlier: Str, later: Str) -> Bool {
  recording.landmarks.any(a => {
    a.name == earlier and recording.landmarks.any(b => b.name == later and a.sample < b.sample)
  })
}

// Whether these landmarks can be lined up so that no recording objects.
fn can_be_ordered(left: [Text], recordings: [Recording]) -> Bool {
  left.is_empty() or left.any(first => {
    rest = left.filter(name => name != first)
    not recordings.any(recording => rest.any(other => is_before(recording, other, first)))
      and can_be_ordered(rest, recordings)
  })
}

fn random_marks(edit rng: random.Rng) -> List<Landmark> {
  count = rng.below(names.size + 1)
  rng.sample(names, count).map(name => Landmark { name, sample: rng.below(4) })
}

test "recordings are rejected just when no order suits them all, and for a true reason" (
  seed: u32,
) {
  var rng = random.new(seed)
  for count in 1..=6 {
    recordings = List.filled_by(count, at => Recording {
      name: "{at}",
      channels: [[0.0, 1.0, 2.0, 3.0]],
      landmarks: random_marks(edit rng),
    })

    _ = average(recordings, Options { max_rounds: 0 }) catch problem {
      :conflicting_landmarks(circle) = problem else panic("{problem}")
      expect not can_be_ordered(names, recordings) and circle.size >= 2
      for at, link in circle {
        witnesses = recordings.filter(recording => is_before(recording, link.earlier, link.later))
        expect link.recordings == witnesses.map(recording => recording.name)
        expect not witnesses.is_empty() and link.later == circle[(at + 1) % circle.size].earlier
      }

      continue
    }

    expect can_be_ordered(names, recordings)
  }
}

// What it means for landmarks to conflict, and which recordings to name when they do.

import ./problem { Precedence }
import ./recording { Recording }

pub spec fn has_conflict(recordings: [Recording]) -> Bool {
  any circle: List<Precedence> { is_conflict(circle, recordings) }
}

// Whether the landmarks of every recording rise in rank as they go on in time.
pub spec fn all_follow(recordings: [Recording], rank: fn(Text) -> Int) -> Bool {
  every recording in recordings {
    every a in recording.landmarks {
      every b in recording.landmarks {
        if a.sample < b.sample { rank(a.name) < rank(b.name) }
      }
    }
  }
}

// Ranks can't rise all the way round a circle.
pub proof fn one_order_has_no_conflict(recordings: [Recording], rank: fn(Text) -> Int) {
  require all_follow(recordings, rank)
  claim not has_conflict(recordings)

  prove every circle: List<Precedence> {
    if is_conflict(circle, recordings) { false }
  } by {
    prove every link in circle { rank(link.earlier) < rank(link.later) }

    prove every at in 0..circle.size { rank(circle[0].earlier) < rank(circle[at].later) }
  }
}

// Whether the links form a circle, and each names just the recordings that have it that way round.
pub spec fn is_conflict(circle: [Precedence], recordings: [Recording]) -> Bool {
  is_closed(circle) and every link in circle {
    link.recordings.size > 0 and link.recordings == witnesses(link.earlier, link.later, recordings)
  }
}

spec fn is_closed(circle: [Precedence]) -> Bool {
  circle.size > 0
    and circle[circle.size - 1].later == circle[0].earlier
    and every at in 1..circle.size { circle[at - 1].later == circle[at].earlier }
}

spec fn witnesses(earlier: Str, later: Str, recordings: [Recording]) -> [Text] {
  recordings.filter(it => puts_before(it, earlier, later)).map(it => it.name)
}

pub spec fn puts_before(recording: Recording, earlier: Str, later: Str) -> Bool {
  any a in recording.landmarks {
    any b in recording.landmarks {
      a.name == earlier and b.name == later and a.sample < b.sample
    }
  }
}

// Says which recordings put each landmark of a circle before the next. It skips the landmarks that
// it can, since they only lie between the ones that are in dispute.
pub fn explain(circle: [Text], recordings: [Recording]) -> List<Precedence> {
  require circle.size > 0
  proved require every recording in recordings { recording.marks_each_once() }
  claim is_conflict(result, recordings)

  samples = recordings.map(recording => samples_by_name(recording))
  var links = List<Precedence>()
  for at, earlier in circle {
    invariant links.size == at and every done, link in links {
      link.earlier == circle[done]
        and link.later == circle[if done + 1 == circle.size { 0 } else { done + 1 }]
        and link.recordings.size > 0
        and link.recordings == witnesses(link.earlier, link.later, recordings)
    }

    link = precedence(earlier, circle[(at + 1) % circle.size], recordings, samples)

    // The graph library doesn't prove that the cycle which it reports is one.
    if link.recordings.is_empty() { panic("each link of a cycle comes from a recording") }
    links.push(link)
  }

  var at = 0, unchanged = 0
  while unchanged < links.size {
    // A shortcut takes the place of two links, so the circle stays closed.
    invariant is_conflict(links, recordings) and 0 <= at < links.size

    next = (at + 1) % links.size
    shortcut = precedence(links[at].earlier, links[next].later, recordings, samples)
    if shortcut.recordings.is_empty() {
      (at, unchanged) = (next, unchanged + 1)
    } else {
      links[at] = shortcut
      _ = links.remove(next)
      (at, unchanged) = (min(at, links.size - 1), 0)
    }
  }

  links
}

fn samples_by_name(recording: Recording) -> Map<Text, Int> {
  claim if recording.marks_each_once() { indexes(result, recording) }

  Map.of(recording.landmarks, it => (it.name, it.sample))
}

spec fn indexes(samples: Map<Text, Int>, recording: Recording) -> Bool {
  (every landmark in recording.landmarks { samples.get(landmark.name) == landmark.sample })
    and every name: Text {
      if samples.has(name) {
        any landmark in recording.landmarks { landmark.name == name }
      }
    }
}

fn precedence(
  earlier: Str,
  later: Str,
  recordings: [Recording],
  samples: [Map<Text, Int>],
) -> Precedence {
  proved require samples.size == recordings.size
    and every at, recording in recordings { indexes(samples[at], recording) }

  claim result.earlier == earlier and result.later == later
  claim result.recordings == witnesses(earlier, later, recordings)
  claim if earlier == later { result.recordings.size == 0 }

  var names = List<Text>()
  for at, recording in recordings {
    // Looking the two up by name finds just the recordings that have them this way round.
    invariant names == witnesses(earlier, later, recordings[..at])

    if samples[at].get(earlier) is some(first)
        and samples[at].get(later) is some(second)
        and first < second {
      prove puts_before(recording, earlier, later)
      names.push(recording.name)
    }
  }

  Precedence { earlier, later, recordings: names }
}

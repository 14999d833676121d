// The order of the landmarks, over all the recordings.

import graph { Graph }
import ./problem { Precedence, Problem }
import ./recording { Landmark, Recording }

// The graph's first nodes are the landmarks, and its edges lead back in time. The other nodes are
// gaps: each stands between one marked sample of a recording and the next, so that many landmarks
// on the two samples don't need an edge for every pair.
pub type Order { names: List<Text>, graph: Graph, earliest_first: List<u32> }

// Fails if no one order of the landmarks agrees with every recording.
pub fn Order.new(recordings: [Recording]) -> Order fails Problem {
  var nodes = Map<Text, Int>()
  for recording in recordings {
    for landmark in recording.landmarks { _ = nodes.get_or_insert(landmark.name, nodes.size) }
  }

  var edges = List<(Int, Int)>(), node_count = nodes.size
  for recording in recordings {
    in_time = recording.landmarks.sorted_by(landmark => landmark.sample)
    moments = in_time.chunks_by(landmark => landmark.sample)
    for at in 1..moments.size {
      for landmark in moments[at] { edges.push((nodes[landmark.name], node_count)) }
      for landmark in moments[at - 1] { edges.push((node_count, nodes[landmark.name])) }
      node_count += 1
    }
  }

  names = nodes.keys()
  graph = Graph.from_edges(node_count, edges) else panic("there are too many landmarks for a graph")
  earliest_first = graph.reverse_toposort() catch cycle {
    // The cycle runs back in time. It's turned round, and still begins with the same landmark.
    var circle = cycle.nodes.filter_map(node => names.get(Int(node)).map(name => copy name))
    circle[1..].reverse()
    fail :conflicting_landmarks(explain(circle, recordings))
  }

  Order { names, graph, earliest_first }
}

// Takes a step for each landmark, and puts off any that would come before an earlier landmark. That
// can happen when the steps were estimated from different recordings. The result is in order of
// time.
pub fn Order.arrange(self, wanted: Map<Text, Size>) -> Map<Text, Size> {
  var steps = @names.map(name => wanted[name])
  steps.grow_to(@graph.node_count, 0)
  for node in @earliest_first {
    for earlier in @graph.successors(node) { steps[node] = max(steps[node], steps[earlier]) }
  }

  landmarks = @earliest_first.filter(node => node < @names.size).sorted_by(node => steps[node])
  Map.of(landmarks, node => (@names[node], steps[node]))
}

// Says which recordings put each landmark of a circle before the next. It skips the landmarks that
// it can, since they only lie between the ones that are in dispute.
fn explain(circle: [Text], recordings: [Recording]) -> List<Precedence> {
  samples = recordings.map(recording => Map.of(recording.landmarks, it => (it.name, it.sample)))
  var links = List<Precedence>()
  for at, earlier in circle {
    links.push(precedence(earlier, circle[(at + 1) % circle.size], recordings, samples))
  }

  var at = 0, unchanged = 0
  while unchanged < links.size {
    next = (at + 1) % links.size
    shortcut = precedence(links[at].earlier, links[next].later, recordings, samples)
    if shortcut.recordings.is_empty() {
      (at, unchanged) = (next, unchanged + 1)
    } else {
      links[at] = shortcut
      _ = links.remove(next)
      (at, unchanged) = (min(at, links.size - 1), 0)
    }
  }

  links
}

fn precedence(
  earlier: Str,
  later: Str,
  recordings: [Recording],
  samples: [Map<Text, Int>],
) -> Precedence {
  var names = List<Text>()
  for at, recording in recordings {
    if samples[at].get(earlier) is some(first)
        and samples[at].get(later) is some(second)
        and first < second {
      names.push(recording.name)
    }
  }

  Precedence { earlier, later, recordings: names }
}

// The order of the landmarks, over all the recordings.

import graph { Graph }
import ./conflict { explain, has_conflict, is_conflict, one_order_has_no_conflict }
import ./problem { Problem }
import ./recording { Landmark, Recording }

// The graph's first nodes are the landmarks, and its edges lead back in time. The other nodes are
// gaps: each stands before or after a marked sample of one recording, so that many landmarks on
// neighboring samples don't need an edge for every pair.
pub type Order { names: List<Text>, graph: Graph, earliest_first: List<u32> }

// Fails if no one order of the landmarks agrees with every recording.
pub fn Order.new(recordings: [Recording]) -> Order fails Problem {
  proved require every recording in recordings { recording.marks_each_once() }
  claim if succeeds { agree_on_order(recordings) }
  claim fails == has_conflict(recordings)
  claim if fails problem {
    problem is :conflicting_landmarks(circle) and is_conflict(circle, recordings)
  }

  var nodes = Map<Text, Int>()
  for recording in recordings {
    for landmark in recording.landmarks { _ = nodes.get_or_insert(landmark.name, nodes.size) }
  }

  var edges = List<(Int, Int)>(), node_count = nodes.size
  for done, recording in recordings {
    invariant every order: List<u32> {
      if respects(order, edges) {
        every earlier in recordings[..done] { follows(order, earlier.landmarks, nodes) }
      }
    }

    edges += edges_of(recording.landmarks, nodes, node_count)
    node_count += recording.landmarks.size + 1
  }

  names = nodes.keys()
  graph = Graph.from_edges(node_count, edges) else panic("there are too many landmarks for a graph")
  earliest_first = graph.reverse_toposort() catch cycle {
    // The cycle runs back in time. It's turned round, and still begins with the same landmark.
    var circle = cycle.nodes.filter_map(node => names.get(Int(node)).map(name => copy name))
    circle[1..].reverse()
    fail :conflicting_landmarks(explain(circle, recordings))
  }

  prove every edge in edges {
    place(earliest_first, edge.1) < place(earliest_first, edge.0)
  } by {
    prove graph.has_edge(edge.0, u32(edge.1))
  }

  // One order suits every recording, so no two of them can disagree.
  prove every recording in recordings { follows(earliest_first, recording.landmarks, nodes) }
  proof one_order_has_no_conflict(
    recordings,
    name => place(earliest_first, nodes.get(name) else -1),
  )
  Order { names, graph, earliest_first }
}

// Whether no two recordings have a pair of landmarks the opposite ways round.
pub spec fn agree_on_order(recordings: [Recording]) -> Bool {
  every one in recordings {
    every other in recordings { not disagree(one.landmarks, other.landmarks) }
  }
}

spec fn disagree(one: [Landmark], other: [Landmark]) -> Bool {
  any a in one {
    any b in one {
      a.sample < b.sample and any c in other {
        any d in other {
          c.name == a.name and d.name == b.name and d.sample < c.sample
        }
      }
    }
  }
}

// Ties each of a recording's landmarks to the gaps on either side, numbered from first_gap.
fn edges_of(landmarks: [Landmark], nodes: Map<Text, Int>, first_gap: Int) -> List<(Int, Int)> {
  claim every order: List<u32> {
    if respects(order, result) { follows(order, landmarks, nodes) }
  }

  in_time = landmarks.sorted_by(landmark => landmark.sample)
  var edges = List<(Int, Int)>(), gap = first_gap
  for at, landmark in in_time {
    invariant every order: List<u32> {
      if respects(order, edges) {
        follows(order, in_time[..at], nodes) and every earlier in in_time[..at] {
          place_of(order, earlier, nodes) < place(order, gap + 1)
            and if earlier.sample < in_time[at - 1].sample {
              place_of(order, earlier, nodes) < place(order, gap)
            }
        }
      }
    }

    if at > 0 and in_time[at - 1].sample < landmark.sample { gap += 1 }
    node = nodes[landmark.name]
    edges.push((node, gap))
    edges.push((gap + 1, node))
  }

  edges
}

// These describe an order of the graph's nodes, for the proof that conflicts are found.

spec fn place(order: [u32], node: Int) -> Int {
  order.find_where(each => Int(each) == node) else order.size
}

spec fn place_of(order: [u32], landmark: Landmark, nodes: Map<Text, Int>) -> Int {
  place(order, nodes.get(landmark.name) else -1)
}

// Whether every edge leads to a node that's earlier in the order.
spec fn respects(order: [u32], edges: [(Int, Int)]) -> Bool {
  every edge in edges { place(order, edge.1) < place(order, edge.0) }
}

// Whether the order has these landmarks as their samples do.
spec fn follows(order: [u32], landmarks: [Landmark], nodes: Map<Text, Int>) -> Bool {
  every a in landmarks {
    every b in landmarks {
      if a.sample < b.sample { place_of(order, a, nodes) < place_of(order, b, nodes) }
    }
  }
}

// Takes a step for each landmark, and puts off any that would come before an earlier landmark. That
// can happen when the steps were estimated from different recordings. The result is in order of
// time. On one step, it's by how many have to come first and then by name, and not as they're
// listed.
pub fn Order.arrange(self, wanted: Map<Text, Size>) -> Map<Text, Size> {
  var steps = @names.map(name => wanted[name]), depths = List.filled(@graph.node_count, 0)
  steps.grow_to(@graph.node_count, 0)
  for node in @earliest_first {
    for earlier in @graph.successors(node) {
      steps[node] = max(steps[node], steps[earlier])
      depths[node] = max(depths[node], depths[earlier] + 1)
    }
  }

  var landmarks = List.filled_by(@names.size, node => node)
  landmarks.sort_by(node => (steps[node], depths[node], @names[node][..]))
  Map.of(landmarks, node => (@names[node], steps[node]))
}

// Parts the landmarks that share a step only because the start's own recording has them together.
//
// Retiming moves whole steps. So it can't take a landmark away from another on the same step, or
// from an end, however far apart the other recordings have them.

import ./recording { Landmark, Recording }
import ./series { median }

// A longer curve, in which some steps are repeated.
pub data Untied {
  // For each of its steps, the step of the shorter curve that it repeats.
  origins: List<Size>,
  landmarks: Map<Text, Size>,
}

// The steps that repeat one of the shorter curve's.
pub fn Untied.repeats_of(self, step: Size) -> List<Size> {
  first = @origins.partition_point(origin => origin < step)
  List.filled_by(@origins.partition_point(origin => origin <= step) - first, at => first + at)
}

// When the recordings pass a landmark or an end, from 0 to 1, by their places in the list.
type Passing = Map<Int, F64>

// Takes each landmark's step, in order of time. Gives a step of its own to each landmark or end
// that's typically more than a step later than what it shares one with.
pub fn untie(landmarks: Map<Text, Size>, steps: Size, recordings: [Recording]) -> Untied {
  var passings = Map<Text, Passing>(), start = Passing(), end = Passing()
  for at, recording in recordings {
    (start[at], end[at]) = (0.0, 1.0)
    for Landmark { name, sample } in recording.landmarks {
      passings.get_or_insert(name, Passing())[at] = F64(sample) / F64(recording.length() - 1)
    }
  }

  var layout = Layout { origins: [0], last: start, step_time: 1.0 / F64(steps - 1) }
  var untied = Map<Text, Size>()
  for name, step in landmarks { untied[name] = layout.place(passings[name], step) }
  _ = layout.place(end, steps - 1)
  Untied { origins: layout.origins, landmarks: untied }
}

// The steps so far, and when the recordings first reach the last of them.
type Layout { origins: List<Size>, last: Passing, step_time: F64 }

// Adds the steps up to a landmark or an end that was at this one, and returns its new step.
fn Layout.place(edit self, passing: Passing, step: Size) -> Size {
  reached = @origins[@origins.size - 1]
  if step > reached {
    for next in reached + 1..=step { @origins.push(next) }
    @last = Passing()
  } else if typical_gap(@last, passing) > @step_time {
    @origins.push(step)
    @last = Passing()
  }

  for recording, time in passing { _ = @last.get_or_insert(recording, time) }
  @origins.size - 1
}

// The gap between two typical times, in the recordings that have both. It's 0 if none has.
fn typical_gap(earlier: Passing, later: Passing) -> F64 {
  both = later.filter_map((recording, time) => earlier.get(recording).map(before => (before, time)))
  if both.is_empty() { return 0.0 }
  median(both.map(times => times.1)) - median(both.map(times => times.0))
}

// When each recording reaches each step, and where that's early or late.
//
// A time here is a share of a recording's own duration: 0 at its first sample, and 1 at its last.

import sorted
import ./barycenter { Fit, Track }
import ./path { Pair }

pub type Direction = early | late

// A run of an alignment's pairs, including both ends, that's off time in one direction.
pub data Slip {
  direction: Direction,
  from: Pair,
  to: Pair,
  // The most that it's off by, as a share of the recording's duration. It's always positive.
  amount: F64,
}

pub data Timing {
  // When each track reaches each step.
  times: List<List<F64>>,
  // The median for each step. With a mean, one very late recording would make the rest look early.
  typical: List<F64>,
}

pub fn Timing.new(tracks: [Track], fit: Fit) -> Timing {
  times = List.filled_by(tracks.size, at => times_of_steps(tracks[at], fit.paths[at]))
  typical = List.filled_by(fit.curve.length, step => median(times.map(row => row[step])))
  Timing { times, typical }
}

// How late one of the tracks is at each step. Early is negative.
pub fn Timing.offsets(self, track: Size) -> List<F64> {
  List.filled_by(@typical.size, step => @times[track][step] - @typical[step])
}

pub fn slips(offsets: [F64], path: [Pair], tolerance: F64) -> List<Slip> {
  var found = List<Slip>()
  for run in path.chunks_by(pair => direction_of(offsets[pair.step], tolerance)) {
    (from, to) = (run[0], run[run.size - 1])
    direction = direction_of(offsets[from.step], tolerance) else continue
    var amount = 0.0
    for pair in run { amount = max(amount, offsets[pair.step].abs()) }
    found.push(Slip { direction, from, to, amount })
  }

  found
}

// Each track's duration, divided by the median duration.
pub fn relative_durations(tracks: [Track]) -> List<F64> {
  durations = tracks.map(track => F64(track.series.length - 1))
  typical = median(durations)
  durations.map(duration => duration / typical)
}

fn direction_of(offset: F64, tolerance: F64) -> Direction? {
  if offset > tolerance { :late } else if offset < -tolerance { :early } else { none }
}

// A step's time is the middle of the samples that are matched with it, unless a landmark or an end
// of the recording says which of them is meant.
fn times_of_steps(track: Track, path: [Pair]) -> List<F64> {
  var times = path.chunks_by(pair => pair.step).map(run => middle_time(run, track))
  for run in track.anchors.chunks_by(anchor => anchor.step) {
    times[run[0].step] = middle_time(run, track)
  }

  times[0] = 0.0
  times[times.size - 1] = 1.0
  times
}

fn middle_time(run: [Pair], track: Track) -> F64 {
  F64(run[0].sample + run[run.size - 1].sample) / F64(2 * (track.series.length - 1))
}

fn median(values: [F64]) -> F64 {
  (sorted.quantiles(values, [0.5]) else panic("there's a recording, and times are numbers"))[0]
}

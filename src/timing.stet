// When each recording reaches each step, and where that's early or late.
//
// A time here is a share of a recording's own duration: 0 at its first sample, and 1 at its last.

import ./barycenter { Fit, Track, spread }
import ./path { Pair }
import ./rests { moving_steps }
import ./series { median }

pub type Direction = early | late

// A run of an alignment's pairs, including both ends, that's off time in one direction.
pub data Slip {
  direction: Direction,
  from: Pair,
  to: Pair,
  // The most that it's off by, as a share of the recording's duration. It's always positive.
  amount: F64,
}

pub data Timing {
  // When each track reaches each step.
  times: List<List<F64>>,
  // The median for each step. With a mean, one very late recording would make the rest look early.
  typical: List<F64>,
}

// Time is also read at any steps that are named, however little the curve moves there.
pub fn Timing.new(tracks: [Track], fit: Fit, weights: [F64], named: [Size] = []) -> Timing {
  claim result.typical.size == fit.curve.length

  moving = moving_steps(fit.curve, spread(tracks, fit, :per_recording), weights) + named
  times = List.filled_by(tracks.size, at => times_of_steps(tracks[at], fit.paths[at], moving))
  typical = List.filled_by(fit.curve.length, step => median(times.map(row => row[step])))
  Timing { times, typical }
}

// How late one of the tracks is at each step. Early is negative.
pub fn Timing.offsets(self, track: Size) -> List<F64> {
  List.filled_by(@typical.size, step => @times[track][step] - @typical[step])
}

pub fn slips(offsets: [F64], path: [Pair], tolerance: F64) -> List<Slip> {
  var found = List<Slip>()
  for run in path.chunks_by(pair => direction_of(offsets[pair.step], tolerance)) {
    (from, to) = (run[0], run[run.size - 1])
    direction = direction_of(offsets[from.step], tolerance) else continue
    var amount = 0.0
    for pair in run { amount = max(amount, offsets[pair.step].abs()) }
    found.push(Slip { direction, from, to, amount })
  }

  found
}

// Each track's duration, divided by the median duration.
pub fn relative_durations(tracks: [Track]) -> List<F64> {
  durations = tracks.map(track => F64(track.series.length - 1))
  typical = median(durations)
  durations.map(duration => duration / typical)
}

fn direction_of(offset: F64, tolerance: F64) -> Direction? {
  if offset > tolerance { :late } else if offset < -tolerance { :early } else { none }
}

// The time is read where the curve is moving, as the middle of the samples that are matched with
// the step, and at the landmarks and the ends. In between, it passes evenly.
fn times_of_steps(track: Track, path: [Pair], moving: [Size]) -> List<F64> {
  runs = path.chunks_by(pair => pair.step)
  var readings = List<F64?>.filled(runs.size, none)
  for step in moving { readings[step] = middle_time(runs[step], track) }
  for run in track.anchors.chunks_by(anchor => anchor.step) {
    readings[run[0].step] = middle_time(run, track)
  }

  readings[runs.size - 1] = 1.0

  var times: List<F64> = [0.0]
  for step in 1..readings.size {
    time = readings[step] else continue
    (last_step, last_time) = (times.size - 1, times[times.size - 1])
    for ahead in 1..step - last_step {
      times.push(last_time + (time - last_time) * (F64(ahead) / F64(step - last_step)))
    }

    times.push(time)
  }

  times
}

fn middle_time(run: [Pair], track: Track) -> F64 {
  F64(run[0].sample + run[run.size - 1].sample) / F64(2 * (track.series.length - 1))
}

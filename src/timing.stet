// When each recording reaches each step, and where that's early or late.
//
// A time here is a share of a recording's own duration: 0 at its first sample, and 1 at its last.

import ./fit { Fit }
import ./noise { Noise, Slack, spreads_around }
import ./path { Pair }
import ./rests { moving_steps }
import ./series { Series, median }
import ./track { Track }

pub type Direction = early | late

// A run of an alignment's pairs, including both ends, that's off time in one direction.
pub data Slip {
  direction: Direction,
  from: Pair,
  to: Pair,
  // The most that it's off by, as a share of the recording's duration. It's always positive.
  amount: F64,
}

pub data Timing {
  // The steps that most of the tracks clearly move to, in order.
  moving: List<Size>,
  // The median time for each step. With a mean, one very late track would make the rest look early.
  typical: List<F64>,
}

// Time is also read at any steps that are named, however little the curve moves there.
pub fn Timing.new(
  tracks: [Track],
  fit: Fit,
  noises: [Noise],
  weights: [F64],
  named: [Size] = [],
) -> Timing {
  claim result.typical.size == fit.curve.length

  moving = steps_above_noise(tracks, fit, noises, weights)
  times =
    List.filled_by(tracks.size, at => times_of_steps(tracks[at], fit.paths[at], moving, named))
  Timing { typical: median_by_step(times, fit.curve.length), moving }
}

pub fn slips(offsets: [F64], path: [Pair], tolerance: F64) -> List<Slip> {
  var found = List<Slip>()
  for run in path.chunks_by(pair => direction_of(offsets[pair.step], tolerance)) {
    (from, to) = (run[0], run[run.size - 1])
    direction = direction_of(offsets[from.step], tolerance) else continue
    var amount = 0.0
    for pair in run { amount = max(amount, offsets[pair.step].abs()) }
    found.push(Slip { direction, from, to, amount })
  }

  found
}

pub fn duration(track: Track) -> F64 { F64(track.series.length - 1) }

pub fn median_duration(tracks: [Track]) -> F64 { median(tracks.map(track => duration(track))) }

fn direction_of(offset: F64, tolerance: F64) -> Direction? {
  if offset > tolerance { :late } else if offset < -tolerance { :early } else { none }
}

// Returns the steps where most of the tracks move by more than their noise.
//
// An alignment matches noise with noise, so the spread along it says too little of how much there
// is. It shows when the tracks are paced evenly between the moves. Each measure of it rules out
// some moves, and the next is then truer.
fn steps_above_noise(tracks: [Track], fit: Fit, noises: [Noise], weights: [F64]) -> List<Size> {
  common = median_curve(tracks, fit)
  least = Slack.least(common, noises, weights)
  var moving = moving_steps(common, least)
  loop {
    decreases moving.size

    spreads = spreads_around(
      common,
      tracks,
      noises,
      at => times_of_steps(tracks[at], fit.paths[at], moving),
    )
    fewer = moving_steps(common, least.widened(noises, spreads))
    if fewer.size >= moving.size { return fewer }
    moving = fewer
  }
}

// The median of what the tracks have at each step. Unlike the mean, it leaves out a blip that few
// of them have, which the others could match anywhere.
fn median_curve(tracks: [Track], fit: Fit) -> Series {
  Series(List.filled_by(fit.curve.channels.size, channel => {
    rows = List.filled_by(tracks.size, at => {
      samples = tracks[at].series.channels[channel]
      runs = fit.paths[at].chunks_by(pair => pair.step)
      runs.map(run => mean_of(run, samples))
    })

    median_by_step(rows, fit.curve.length)
  }))
}

// It's exact if the samples are equal. Otherwise rounding would be all the movement in a flat
// curve.
fn mean_of(run: [Pair], samples: [F64]) -> F64 {
  first = samples[run[0].sample]
  first + run.sum(pair => samples[pair.sample] - first) / F64(run.size)
}

fn median_by_step(rows: [List<F64>], steps: Size) -> List<F64> {
  claim result.size == steps

  List.filled_by(steps, step => median(rows.map(row => row[step])))
}

// The time is read on both sides of each move of the curve, and at the named steps, the landmarks
// and the ends. In between, it passes evenly.
pub fn times_of_steps(track: Track, path: [Pair], moving: [Size], named: [Size] = []) -> List<F64> {
  runs = path.chunks_by(pair => pair.step)
  var readings = List<F64?>.filled(runs.size, none)
  for step in named { readings[step] = middle_time(runs[step], track) }

  // A step beside a rest may be matched with any amount of it. So only a step's worth of its
  // samples count, next to the move, unless there's a move on its other side too.
  worth = track.series.length.ceil_div(runs.size)
  for at, step in moving {
    is_between_moves = moving.get(at - 1) == step - 1
    before = if is_between_moves { runs[step - 1] } else { runs[step - 1].last_items(worth) }
    readings[step - 1] = middle_time(before, track)
    readings[step] = middle_time(runs[step].first_items(worth), track)
  }

  for run in track.anchors.chunks_by(anchor => anchor.step) {
    readings[run[0].step] = middle_time(run, track)
  }

  readings[runs.size - 1] = 1.0

  var times: List<F64> = [0.0]
  for step in 1..readings.size {
    time = readings[step] else continue
    (last_step, last_time) = (times.size - 1, times[times.size - 1])
    for ahead in 1..step - last_step {
      times.push(last_time + (time - last_time) * (F64(ahead) / F64(step - last_step)))
    }

    times.push(time)
  }

  times
}

fn middle_time(run: [Pair], track: Track) -> F64 {
  F64(run[0].sample + run[run.size - 1].sample) / F64(2 * (track.series.length - 1))
}

// Averages recordings of different lengths and pacing into one typical curve, by time-warped
// barycenter averaging. Start with `average`.

pub module

import ./src/barycenter { Track }
import ./src/options as choices
import ./src/order { Order }
import ./src/path
import ./src/problem
import ./src/recording as input
import ./src/routes { Warping }
import ./src/series { Series }
import ./src/start

pub type Recording = input.Recording
pub type Landmark = input.Landmark
pub type Options = choices.Options
pub type ChannelOptions = choices.ChannelOptions
pub type Votes = choices.Votes
pub type Steps = choices.Steps
pub type Amount = choices.Amount
pub type Pair = path.Pair
pub type Ending = barycenter.Ending
pub type Problem = problem.Problem
pub type Flaw = problem.Flaw
pub type Precedence = problem.Precedence

// What the recordings have in common, and how each differs from it.
pub data Shape {
  // The typical value in each channel at each step, as curve[channel][step].
  curve: List<List<F64>>,
  // One for each recording, in the order that they were given.
  reports: List<Report>,
  // The total squared alignment cost at the start, and after each accepted round.
  costs: List<F64>,
  ending: Ending,
}

// How one recording compares with the typical curve.
pub data Report {
  name: Text,
  // Which samples are matched with which steps, from first to last.
  alignment: List<Pair>,
  // The weighted squared differences from the curve, added up over the alignment.
  cost: F64,
}

// Finds the recordings' typical shape.
pub fn average(recordings: [Recording], options: Options = Options {}) -> Shape fails Problem {
  input.check_all(recordings)
  _ = Order(recordings)
  channels = options.for_channels(recordings[0].channels.size)
  warping = Warping {
    weights: channels.map(channel => channel.weight),
    max_shift: options.max_shift,
  }

  tracks = recordings.map(recording => Track { series: Series(recording.channels), anchors: [] })
  steps = options.steps else median_length(recordings)

  curve = start.starting_curve(tracks, steps, warping, options)
  barycenter.Refined { fit, costs, ending } = barycenter.refine(tracks, curve, warping, options)
  reports = List.filled_by(recordings.size, at => Report {
    name: recordings[at].name,
    alignment: fit.paths[at],
    cost: fit.costs[at],
  })

  Shape { curve: fit.curve.channels, reports, costs, ending }
}

fn median_length(recordings: [Recording]) -> Size {
  recordings.map(recording => recording.channels[0].size).sorted()[recordings.size / 2]
}

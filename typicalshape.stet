// Averages recordings of different lengths and pacing into one typical curve, by time-warped
// barycenter averaging. Start with `average`.

pub module

import ./src/band as bands
import ./src/barycenter { Track }
import ./src/options as choices
import ./src/order { Order }
import ./src/path
import ./src/problem
import ./src/recording as input
import ./src/routes { Warping }
import ./src/start { Start }

pub type Recording = input.Recording
pub type Landmark = input.Landmark
pub type Options = choices.Options
pub type ChannelOptions = choices.ChannelOptions
pub type Votes = choices.Votes
pub type Steps = choices.Steps
pub type Amount = choices.Amount
pub type Pair = path.Pair
pub type Band = bands.Band
pub type Excursion = bands.Excursion
pub type Side = bands.Side
pub type Ending = barycenter.Ending
pub type Problem = problem.Problem
pub type Flaw = problem.Flaw
pub type Precedence = problem.Precedence

// What the recordings have in common, and how each differs from it.
pub data Shape {
  // The typical value in each channel at each step, as curve[channel][step].
  curve: List<List<F64>>,
  band: Band,
  // The step of each landmark, from first to last.
  landmarks: Map<Text, Size>,
  // One for each recording, in the order that they were given.
  reports: List<Report>,
  // The total squared alignment cost at the start, and after each accepted round.
  costs: List<F64>,
  ending: Ending,
}

// How one recording compares with the typical curve.
pub data Report {
  name: Text,
  // Which samples are matched with which steps, from first to last.
  alignment: List<Pair>,
  // The weighted squared differences from the curve, added up over the alignment.
  cost: F64,
  // Where it's outside the band, by channel and then in order of time.
  excursions: List<Excursion>,
}

// Finds the recordings' typical shape.
pub fn average(recordings: [Recording], options: Options = Options {}) -> Shape fails Problem {
  input.check_all(recordings)
  order = Order(recordings)
  channels = options.for_channels(recordings[0].channels.size)
  warping = Warping {
    weights: channels.map(channel => channel.weight),
    max_shift: options.max_shift,
  }

  Start { curve, landmarks } = Start(recordings, order, warping, options)
  tracks = recordings.map(recording => Track(recording, landmarks))
  barycenter.Refined { fit, costs, ending } = barycenter.refine(tracks, curve, warping, options)
  band = bands.around(fit, tracks, channels, options)
  reports = List.filled_by(recordings.size, at => Report {
    name: recordings[at].name,
    alignment: fit.paths[at],
    cost: fit.costs[at],
    excursions: bands.excursions(band, tracks[at].series, fit.paths[at]),
  })

  Shape { curve: fit.curve.channels, band, landmarks, reports, costs, ending }
}

// Averages recordings of different lengths and pacing into one typical curve, by time-warped
// barycenter averaging. Start with `average`.

pub module

import ./src/alignment { weighted_squares }
import ./src/band as bands
import ./src/barycenter { ended_rightly, never_rises }
import ./src/conflict { all_follow, has_conflict, is_conflict, one_order_has_no_conflict }
import ./src/evening { Evening, are_on_as_asked, changes_only_evened, evened, evenings_for }
import ./src/noise { Noise }
import ./src/norm as norms { has_options }
import ./src/options as choices
import ./src/order { Order, agree_on_order }
import ./src/path { is_path }
import ./src/problem
import ./src/recording as input { are_usable, is_fault_of }
import ./src/routes { Warping }
import ./src/series { is_grid }
import ./src/sifting { Sifted, has_good_one, lists_the_rest, right_channel_count, sift }
import ./src/start { first_template, has_right_length }
import ./src/suiting { follow_steps, joined_ones_follow, suits }
import ./src/template { Template }
import ./src/timing as timings
import ./src/track { Track, joins_landmarks }

pub type Recording = input.Recording
pub type Landmark = input.Landmark
pub type Options = choices.Options
pub type ChannelOptions = choices.ChannelOptions
pub type Votes = choices.Votes
pub type Steps = choices.Steps
pub type Amount = choices.Amount
pub type Norm = norms.Norm
pub type Report = norms.Report
pub type LeftOut = sifting.LeftOut
pub type Pair = path.Pair
pub type Band = bands.Band
pub type Excursion = bands.Excursion
pub type Side = bands.Side
pub type Slip = timings.Slip
pub type Direction = timings.Direction
pub type Ending = barycenter.Ending
pub type Problem = problem.Problem
pub type BadNorm = norms.BadNorm
pub type Flaw = problem.Flaw
pub type Precedence = problem.Precedence

// What the recordings have in common, and how each differs from it.
pub data Shape {
  // The typical value in each channel at each step, as curve[channel][step].
  curve: List<List<F64>>,
  band: Band,
  // When the recordings typically reach each step, as a share of their duration.
  times: List<F64>,
  // The step of each landmark, from first to last.
  landmarks: Map<Text, Size>,
  // One for each recording that was averaged, in the order that they were given.
  reports: List<Report>,
  // The others, in that order too. It's empty unless `skip_bad` is on.
  left_out: List<LeftOut> = [],
  // The total squared alignment cost at the start, and after each accepted round.
  costs: List<F64>,
  ending: Ending,
  // What the reports were measured against. It can judge other recordings too.
  norm: Norm,
}

// Finds the recordings' typical shape.
pub fn average(recordings: [Recording], options: Options = Options {}) -> Shape fails Problem {
  // With `skip_bad` on, the rules below are about the kept recordings, unless none is left.
  spec is_sifted = options.skip_bad and sift(recordings, options).kept.size > 0
  spec averaged = if is_sifted { sift(recordings, options).kept[..] } else { recordings }

  // Good input is accepted, bad input is refused, and what the failure says of it is true.
  spec is_well_formed = are_usable(averaged) and options.suit(averaged[0].channels.size)
  claim succeeds == (is_well_formed and not has_conflict(averaged))
  claim if fails problem {
    match problem {
      :no_recordings | :bad_recording(_, _) => is_fault_of(problem, averaged)
      :channel_options(given, channels) => {
        averaged.size > 0
          and given == options.channels.size
          and channels == averaged[0].channels.size
          and not options.suit(channels)
      }
      :conflicting_landmarks(circle) => is_conflict(circle, averaged)
    }
  }

  // Recordings whose landmarks come in conflicting orders are rejected, but never if one order of
  // the landmarks suits them all.
  claim if succeeds { agree_on_order(averaged) }
  claim every ranks: Map<Text, Int> {
    if is_well_formed and all_follow(averaged, name => ranks.get(name) else 0) { succeeds }
  }

  claim if succeeds { has_right_length(result.times.size, averaged, options) }
  claim if succeeds { result.is_complete(averaged) and result.is_aligned(averaged) }

  // The band is about the samples as recorded, and the cost is about those that were aligned.
  claim if succeeds { result.tells_of_band(averaged) }
  claim if succeeds {
    samples = averaged.map(it => evened(it, evenings_for(averaged, options.channels)))
    result.is_costed(samples, options) and changes_only_evened(samples, averaged, options.channels)
  }

  // The norm accepts each of the recordings, and gives it just the report that it has here.
  claim if succeeds { result.is_kept_in_norm(options) }
  claim if succeeds {
    every recording in averaged {
      suits(recording, result.norm.curve.size, result.norm.landmarks)
    }
  }

  claim if succeeds {
    every at, recording in averaged {
      if result.norm.judge(recording) returns report { identical(report, result.reports[at]) }
    }
  }

  // Each recording has a report or is listed for a true reason, and none is listed unless asked.
  claim if succeeds {
    result.reports.size + result.left_out.size == recordings.size
  }

  claim if succeeds and options.skip_bad {
    count = right_channel_count(recordings, options)
    is_sifted and lists_the_rest(result.left_out, recordings, count, recordings.size)
  }

  // One good recording is enough, however bad the others are.
  claim if options.skip_bad and has_good_one(recordings, options) and fails problem {
    problem is :conflicting_landmarks(_)
  }

  prove every ranks: Map<Text, Int> {
    if all_follow(averaged, name => ranks.get(name) else 0) { not has_conflict(averaged) }
  } by {
    one_order_has_no_conflict(averaged, name => ranks.get(name) else 0)
  }

  if options.skip_bad {
    Sifted { kept, left_out } = sift(recordings, options)

    // If none is left, the call goes on to be refused as it is with the option off.
    if not kept.is_empty() { return Shape { ..average_all(kept, options), left_out } }
  }

  average_all(recordings, options)
}

// Apart from its list of those left out, a shape is the one that the kept recordings give alone.
pub proof fn those_left_out_change_nothing(recordings: [Recording], options: Options) {
  require options.skip_bad
  claim if average(recordings, options) returns shape {
    average(sift(recordings, options).kept, Options { ..options, skip_bad: false }) returns alone
      and identical(shape, Shape { ..alone, left_out: shape.left_out })
  }
}

// Averages every one of the recordings, or fails.
fn average_all(recordings: [Recording], options: Options) -> Shape fails Problem {
  input.check_all(recordings)
  order = Order(recordings)
  channels = choices.for_channels(options, recordings[0].channels.size)
  warping = Warping { weights: weights_of(channels), max_shift: options.max_shift }
  evenings = evenings_for(recordings, options.channels)
  aligned = recordings.map(recording => evened(recording, evenings))
  noises = noise.measure(aligned)
  start = first_template(aligned, order, noises, warping, options)
  shape_from(start, recordings, evenings, aligned, noises, channels, warping, options)
}

// There's a report for each recording, a row for each channel, and a value for each step.
spec fn Shape.is_complete(self, recordings: [Recording]) -> Bool {
  @reports.size == recordings.size > 0
    and is_grid(@curve, recordings[0].channels.size, @times.size)
    and @band.has_size(recordings[0].channels.size, @times.size)
    and every at, report in @reports {
      report.name == recordings[at].name
        and report.has_size(recordings[0].channels.size, @times.size)
    }
}

// Every alignment runs forward, covers every sample and joins corresponding landmarks.
spec fn Shape.is_aligned(self, recordings: [Recording]) -> Bool {
  @reports.size == recordings.size and every at, recording in recordings {
    recording.channels.size > 0
      and is_path(@reports[at].alignment, recording.channels[0].size, @times.size)
      and joins_landmarks(@reports[at].alignment, recording, @landmarks)
  }
}

// No accepted round raises the cost, and the last cost is that of what's returned: the weighted
// squared differences, added up over each alignment and then over the recordings.
spec fn Shape.is_costed(self, recordings: [Recording], options: Options) -> Bool {
  never_rises(@costs)
    and ended_rightly(@costs, @ending, options)
    and identical(@costs.last(), some(@reports.map(report => report.cost).sum()))
    and @reports.size == recordings.size
    and every at, report in @reports {
      channels = recordings[at].channels
      squares = weighted_squares(report.alignment, channels, @curve, options.weights(channels.size))
      identical(report.cost, squares.sum())
    }
}

// The excursions have every sample that's outside the band, and none that's inside it.
spec fn Shape.tells_of_band(self, recordings: [Recording]) -> Bool {
  @reports.size == recordings.size
    and every at, report in @reports { report.tells_of_band(@band, recordings[at].channels) }
}

spec fn Shape.is_kept_in_norm(self, options: Options) -> Bool {
  identical(@norm.curve, @curve)
    and identical(@norm.band, @band)
    and identical(@norm.times, @times)
    and identical(@norm.landmarks, @landmarks)
    and has_options(@norm, options)
}

// Runs the rounds, and compares each recording with the curve that they end at. The band is about
// the recordings as they were given, and all else is about the samples that are aligned.
fn shape_from(
  take start: Template,
  recordings: [Recording],
  evenings: [Evening],
  aligned: [Recording],
  noises: [Noise],
  channels: [ChannelOptions],
  warping: Warping,
  options: Options,
) -> Shape {
  spec count = (old start).curve.channels.size
  proved require recordings.size > 0
    and every recording in recordings { recording.channels.size == count }
  proved require changes_only_evened(aligned, recordings, options.channels)
  proved require identical(warping.weights, options.weights(count))
  proved require warping.max_shift == options.max_shift
  proved require evenings.size == count and are_on_as_asked(evenings, options.channels)
  proved require every at, recording in recordings {
    identical(aligned[at], evened(recording, evenings))
  }

  claim result.is_kept_in_norm(options)
  claim every recording in recordings { follow_steps(recording.landmarks, result.landmarks) }
  claim every at, recording in recordings {
    if result.norm.judge(recording) returns report { identical(report, result.reports[at]) }
  }

  claim result.times.size == (old start).curve.length
  claim result.is_complete(recordings) and result.is_aligned(recordings)
  claim result.is_costed(aligned, options) and result.tells_of_band(recordings)

  Template { curve, landmarks, peaks } = take start
  tracks = aligned.map(recording => Track(recording, landmarks))
  prove tracks.size == recordings.size and every at, recording in recordings {
    identical(tracks[at].series.channels, aligned[at].channels)
      and joins_landmarks(tracks[at].anchors, recording, landmarks)
  }

  barycenter.Refined { fit, costs, ending } =
    barycenter.refine(tracks, curve, peaks, warping, options)
  prove every at, recording in recordings { follow_steps(recording.landmarks, landmarks) } by {
    joined_ones_follow(fit.paths[at], recording, landmarks)
  }

  recorded = recordings.map(recording => Track(recording, landmarks))
  band = bands.around(fit, recorded, channels, options)
  norm =
    norms.from_average(recordings, evenings, tracks, noises, fit, landmarks, band, warping, options)
  reports = List.filled_by(recordings.size, at => {
    norms.report_on(norm, recordings[at], tracks[at], fit.paths[at], fit.costs[at])
  })

  Shape {
    curve: fit.curve.channels,
    band,
    times: norm.times,
    landmarks,
    reports,
    costs,
    ending,
    norm,
  }
}

fn weights_of(channels: [ChannelOptions]) -> List<F64> { channels.map(channel => channel.weight) }

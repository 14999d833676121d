// What recordings are measured against, and the report that each one gets.

part saving

import json { Json }
import ./alignment { align, weighted_squares }
import ./band as bands { Band, Excursion, are_all_outside, misses_none }
import ./evening { Evening, are_on_as_asked, evened, is_alike, keeps_unevened, pattern_of }
import ./extent { Ranges }
import ./fit { Fit }
import ./noise { Noise }
import ./options { Amount, Options }
import ./path { Pair, is_path, runs_forward }
import ./problem { Problem }
import ./recording { Recording, max_mean }
import ./routes { Warping }
import ./score as scoring
import ./series { Series, is_grid }
import ./suiting { check_against, is_true_of, suits }
import ./timing as timings { Slip, Timing }
import ./track { Track, joins_landmarks }

// All that a report needs to know about the recordings that were averaged, and about the options.
pub type Norm {
  // These four are as in the shape that it came from.
  pub readonly curve: List<List<F64>>,
  pub readonly band: Band,
  pub readonly times: List<F64>,
  pub readonly landmarks: Map<Text, Size>,
  warping: Warping,
  timing_tolerance: F64,
  evenings: List<Evening>,
  // What every recording was evened to, if they differed only in the levels of flat channels.
  pattern: Track?,
  // The steps that the recordings clearly moved to, which is where time is read.
  moving_steps: List<Size>,
  median_duration: F64,
  ranges: Ranges,
}
  claim @curve.size > 0
    and is_grid(@curve, @curve.size, @times.size)
    and @band.has_size(@curve.size, @times.size)

pub Norm is Equal

// How one recording compares with the typical curve.
pub data Report {
  name: Text,
  // Which samples are matched with which steps, from first to last.
  alignment: List<Pair>,
  // The weighted squared differences from the curve, added up over the alignment. In a channel
  // that's evened out, they're those of the evened samples.
  cost: F64,
  // Where it's outside the band, by channel and then in order of time.
  excursions: List<Excursion>,
  // For each channel, how far its recorded samples are from the curve, as a root mean square over
  // the steps. A distance is 0 on the curve, and 1 on the band's edge.
  scores: List<F64>,
  // The largest of the scores.
  score: F64,
  // Its duration divided by the median duration. Being slower throughout doesn't make it late.
  relative_duration: F64,
  // For each channel, its range as recorded divided by the mean range, up to 1e90. It's 1 if it's
  // flat and so are all that were averaged.
  relative_sizes: List<F64>,
  // How much later than is typical it reaches each step, as a share of its own duration.
  offsets: List<F64>,
  // Where it's early or late by more than the tolerance, in order of time.
  slips: List<Slip>,
}

// Compares a recording with the norm. It may have any length, and any of the norm's landmarks.
pub fn Norm.judge(self, recording: Recording) -> Report fails Problem {
  // A recording is refused just when it's flawed or doesn't suit the norm, and for a true reason.
  claim succeeds == suits(recording, @curve.size, @landmarks)
  claim if fails problem { is_true_of(problem, recording, @curve.size, @landmarks) }

  claim if succeeds {
    result.name == recording.name and result.has_size(@curve.size, @times.size)
  }

  claim if succeeds {
    is_path(result.alignment, recording.channels[0].size, @times.size)
      and joins_landmarks(result.alignment, recording, @landmarks)
  }

  // The band is about the samples as recorded, and the cost is about those that were aligned.
  claim if succeeds { result.tells_of_band(@band, recording.channels) }
  claim if succeeds {
    aligned = evened(recording, @evenings)
    squares = weighted_squares(result.alignment, aligned.channels, @curve, @warping.weights)
    identical(result.cost, squares.sum()) and keeps_unevened(aligned, recording, @evenings)
  }

  check_against(recording, @curve.size, @landmarks)
  track = Track(evened(recording, @evenings), @landmarks)
  path = align(track.series, Series(@curve), track.anchors, @warping)
  cost = alignment.cost(path, track.series.channels, @curve, @warping.weights)
  report_on(self, recording, track, path, cost)
}

// Sums up the recordings that were averaged. The tracks have the samples that were aligned.
pub fn from_average(
  recordings: [Recording],
  evenings: [Evening],
  tracks: [Track],
  noises: [Noise],
  fit: Fit,
  landmarks: Map<Text, Size>,
  band: Band,
  warping: Warping,
  options: Options,
) -> Norm {
  proved require band.has_size(fit.curve.channels.size, fit.curve.length)

  timing = Timing(tracks, fit, noises, warping.weights)
  Norm {
    curve: fit.curve.channels,
    band,
    times: timing.typical,
    landmarks,
    warping,
    timing_tolerance: options.timing_tolerance,
    evenings: copy evenings,
    pattern: pattern_of(tracks, evenings),
    moving_steps: timing.moving,
    median_duration: timings.median_duration(tracks),
    ranges: Ranges(recordings),
  }
}

// Reports on a recording, given the track that was aligned for it. The band and the sizes are about
// the recording as it was given, and the timing is about the track.
pub fn report_on(
  norm: Norm,
  recording: Recording,
  track: Track,
  path: [Pair],
  cost: F64,
) -> Report {
  proved require runs_forward(path)
  claim result.name == recording.name
    and identical(result.alignment, path)
    and identical(result.cost, cost)
  claim result.has_size(recording.channels.size, norm.times.size)
  claim result.tells_of_band(norm.band, recording.channels)

  times = if norm.pattern is some(pattern) and is_alike(track, pattern, norm.evenings) {
    norm.times
  } else {
    timings.times_of_steps(track, path, norm.moving_steps)
  }

  offsets = List.filled_by(norm.times.size, step => times[step] - norm.times[step])
  scores = scoring.scores(norm.band, norm.curve, recording.channels, path)
  Report {
    name: recording.name,
    alignment: copy path,
    cost,
    excursions: bands.excursions(norm.band, recording.channels, path),
    score: scores.max() else panic("a recording has a channel"),
    scores,
    relative_duration: timings.duration(track) / norm.median_duration,
    relative_sizes: norm.ranges.relative_sizes(recording),
    slips: timings.slips(offsets, path, norm.timing_tolerance),
    offsets,
  }
}

// Whether the norm judges by these options.
pub spec fn has_options(norm: Norm, options: Options) -> Bool {
  identical(norm.warping.weights, options.weights(norm.curve.size))
    and norm.warping.max_shift == options.max_shift
    and identical(norm.timing_tolerance, options.timing_tolerance)
    and norm.evenings.size == norm.curve.size
    and are_on_as_asked(norm.evenings, options.channels)
}

pub spec fn Report.has_size(self, channels: Int, steps: Int) -> Bool {
  @offsets.size == steps and @relative_sizes.size == channels and @scores.size == channels
}

// The excursions have every sample that's outside the band, and none that's inside it.
pub spec fn Report.tells_of_band(self, band: Band, channels: [List<F64>]) -> Bool {
  misses_none(@excursions, band, channels, @alignment)
    and are_all_outside(@excursions, band, channels, @alignment)
}

// What counts as noise, and how far a movement has to stand out from it.
//
// Noise shows in three ways:
// - The *bend* is how jagged a recording is from one sample to the next. It's blind to differences
//   in level and height, but understates a noise that's been filtered.
// - A *flicker* is a last digit that blips at rest, which flicker.stet finds.
// - The *spread* is how far the recordings are from a curve. It depends on how they're paced along
//   that curve, so it isn't part of a `Noise`, and is measured each time that it's needed.
//
// Peaks and swings go by the bend alone, and timing goes by all three.

import parallel
import ./flicker { Flicker }
import ./recording { Recording }
import ./series { Series, median }
import ./track { Track }

// With fewer samples than this, the peaks themselves would set the usual bend.
const min_samples_for_bend = 20

// The usual bend of normal noise, in its standard deviations.
const bend_in_deviations = 1.652

// What shows of one channel's noise in each recording by itself.
pub type Noise {
  // The median bend, in the median recording.
  bend: F64,
  flicker: Flicker?,
}

// Returns one for each channel.
pub fn measure(recordings: [Recording]) -> List<Noise> {
  List.filled_by(recordings[0].channels.size, channel => {
    rows = recordings.map(recording => recording.channels[channel][..])
    Noise {
      bend: median(parallel.map(rows, values => median_bend(values))),
      flicker: Flicker(rows),
    }
  })
}

fn median_bend(values: [F64]) -> F64 {
  if values.size < min_samples_for_bend { return 0.0 }
  bends = List.filled_by(values.size - 2, at => values[at] - 2.0 * values[at + 1] + values[at + 2])
  median(bends.map(bend => bend.abs()))
}

// The standard deviation of a normal noise that would have this bend.
fn Noise.deviation(self) -> F64 { @bend / bend_in_deviations }

// Peaks and swings

// A rise or a fall is put down to noise if it's within this many times the usual bend.
const swing_in_bends = 4.0

// A top also has to stand out by this share of the range, for where the bend is 0 or unknown.
const min_top_share = 0.02

// The largest rise or fall that's still noise.
pub fn Noise.max_swing(self) -> F64 { swing_in_bends * @bend }

// How far a top may stand out and still be noise, in a channel that has this range.
pub fn Noise.max_top(self, range: F64) -> F64 { max(@max_swing(), min_top_share * range) }

// Timing

// A move of the curve is put down to noise if it's within this many spreads.
const slack_in_spreads = 2.75

// Limits on that, as shares of the curve's range. A drift that's too small to see is still a rest,
// and large differences in height aren't noise.
const min_slack_share = 0.005
const max_slack_share = 0.1

// But if nothing stands out, the range is itself noise. So a spread is always noise up to this many
// times the deviation that the bend suggests.
const max_spread_in_deviations = 2.0

// A flicker is put down to noise within this many digits. Exactly one would leave no room for
// rounding, or for the digits that evening has stretched.
const slack_in_digits = 1.15

// Where the spread has to be guessed, it's this many times the deviation. One recording may be
// smoother than its noise by chance, and a false slip is worse than a missed one.
const guess_margin = 1.25

// How far noise may move a curve. It's one distance for all of the channels, which the noisiest
// sets.
pub type Slack {
  // What each channel's values are multiplied by, so that it counts as it does in the alignment.
  // The other fields are on that scale.
  pub readonly scales: List<F64>,
  pub readonly to_each_side: F64,
  range: F64,
  // The channels' flickering digits, added up.
  all_digits: F64,
}

// The least slack that a curve has, whatever the spreads turn out to be.
pub fn Slack.least(curve: Series, noises: [Noise], weights: [F64]) -> Slack {
  scales = weights.map(weight => weight.sqrt())
  var range = 0.0
  for channel, scale in scales { range = max(range, scale * curve.range(channel)) }

  var to_each_side = min_slack_share * range, all_digits = 0.0
  for channel, scale in scales {
    digit = noises[channel].flicker?.size(scale, range) else 0.0
    to_each_side = max(to_each_side, slack_in_digits * digit)
    all_digits += digit
  }

  Slack { scales, to_each_side, range, all_digits }
}

// Makes room for as much of each channel's spread as passes for noise.
pub fn Slack.widened(self, noises: [Noise], spreads: [F64]) -> Slack {
  var to_each_side = @to_each_side
  for channel, scale in @scales {
    reach = slack_in_spreads * scale
    by_bend = reach * max_spread_in_deviations * noises[channel].deviation()
    most = max(max_slack_share * @range, by_bend)
    to_each_side = max(to_each_side, min(reach * spreads[channel], most))
  }

  Slack { ..self, to_each_side }
}

// The largest move that's still noise, which is from one end of the slack to the other. A move
// takes up the slack, so each channel's next flicker may also add a whole digit.
pub fn Slack.max_move(self) -> F64 { @to_each_side + max(@to_each_side, @all_digits) }

// For each channel, the usual standard deviation of the tracks around a curve. `times_of` takes a
// track's position, and says when that track reaches each step.
pub fn spreads_around(
  curve: Series,
  tracks: [Track],
  noises: [Noise],
  times_of: fn(Size) -> List<F64>,
) -> List<F64> {
  // One recording shows no spread, however noisy it is, and nor do its copies.
  if tracks.all(track => track.series == tracks[0].series) {
    return noises.map(noise => guess_margin * noise.deviation())
  }

  times = List.filled_by(tracks.size, at => times_of(at))
  List.filled_by(noises.size, channel => {
    var squares = List.filled(curve.length, 0.0)
    for at, track in tracks {
      for step, value in curve.channels[channel] {
        squares[step] += (track.series.at_time(channel, times[at][step]) - value).powi(2)
      }
    }

    (median(squares) / F64(tracks.size - 1)).sqrt()
  })
}

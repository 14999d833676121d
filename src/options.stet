// The choices that a caller can make.

import ./problem { Problem }
import ./recording { max_magnitude }

pub type Steps = Size where it >= 2
pub type Amount = F64 where 0.0 <= it <= max_magnitude

// Who gets a say in a step's value.
pub type Votes =
  // Each recording has one vote, however many of its samples are matched with the step.
  | per_recording
  // Each sample has one, as in classic barycenter averaging. This can reach a lower cost, but one
  // tall recording then pulls the curve's peak up into a spike.
  | per_sample

pub data ChannelOptions {
  // What this channel's squared differences are multiplied by in the cost. A channel with 0 is
  // averaged, but has no say in the alignment.
  weight: Amount = 1.0,
  // The band reaches at least this far to each side of the curve, in the channel's units. With
  // none, that's 5% of the curve's range.
  min_tolerance: Amount? = none,
  // Whether to give the recordings the same level and size before they're aligned and averaged. The
  // band and the excursions are still about the samples as recorded.
  even_out: Bool = false,
}

pub data Options {
  // The curve's length. With none, it's the median of the recordings' lengths.
  steps: Steps? = none,
  // One for each channel, or empty for the defaults.
  channels: List<ChannelOptions> = [],
  // The most steps that a sample may be moved from where even pacing would put it.
  max_shift: Size? = none,
  votes: Votes = :per_recording,
  max_rounds: Size = 30,
  // The rounds end when one lowers the cost by no more than this share of it.
  min_gain: Amount = 1e-4,
  // How many spreads the band reaches to each side of the curve.
  band_width: Amount = 2.0,
  // How far a recording may be off time without a slip, as a share of its own duration.
  timing_tolerance: Amount = 0.05,
  // Whether to leave out the recordings that have a flaw, and average the rest.
  skip_bad: Bool = false,
}

pub fn for_channels(options: Options, count: Size) -> List<ChannelOptions> fails Problem {
  claim succeeds == options.suit(count)
  claim if succeeds { result.size == count }
  claim if fails problem {
    problem is :channel_options(given, channels)
      and given == options.channels.size
      and channels == count
  }

  if options.channels.is_empty() { return List.filled(count, ChannelOptions {}) }
  if options.channels.size != count { fail :channel_options(options.channels.size, count) }
  options.channels
}

// Whether the options can be used for recordings that have this many channels.
pub spec fn Options.suit(self, channel_count: Int) -> Bool {
  @channels.size == 0 or @channels.size == channel_count
}

// Each channel's weight, which is 1 unless the caller gave one.
pub spec fn Options.weights(self, channel_count: Int) -> [F64] {
  if @channels.size > 0 { return @channels.map(channel => F64(channel.weight)) }
  range_list(0, channel_count).map(_ => 1.0)
}

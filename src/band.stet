// The tolerance band around the curve, and where a recording leaves it.

import ./fit { Fit, spread_by_step }
import ./options { ChannelOptions, Options }
import ./path { Pair, runs_forward }
import ./series { is_grid, value_at }
import ./track { Track }

// The default for min_tolerance, as a share of the curve's range. Where the recordings happen to
// agree closely, the spread alone would make the band so thin that any ripple left it.
const default_tolerance_share = 0.05

// Each is indexed as the curve is, by channel and then by step.
pub data Band {
  // The root mean square of the matched samples' differences from the curve.
  spread: List<List<F64>>,
  // The band's edges. A value on an edge is inside.
  low: List<List<F64>>,
  high: List<List<F64>>,
}

pub spec fn Band.has_size(self, channels: Int, steps: Int) -> Bool {
  is_grid(@spread, channels, steps)
    and is_grid(@low, channels, steps)
    and is_grid(@high, channels, steps)
}

pub type Side = above | below

// A run of samples, including both ends, on one side of the band. A sample that's matched with
// several steps is outside if it's outside at any of them.
pub data Excursion {
  channel: Size,
  side: Side,
  from: Pair,
  to: Pair,
  // The farthest that it gets from the band's edge, in the channel's units.
  excess: F64,
}

pub fn around(fit: Fit, tracks: [Track], channels: [ChannelOptions], options: Options) -> Band {
  claim result.has_size(fit.curve.channels.size, fit.curve.length)

  spread = spread_by_step(tracks, fit, options.votes)
  var low = copy fit.curve.channels, high = copy fit.curve.channels
  for channel, settings in channels {
    least = settings.min_tolerance else default_tolerance_share * fit.curve.range(channel)
    for step in 0..fit.curve.length {
      tolerance = max(options.band_width * spread[channel][step], least)
      low[channel][step] -= tolerance
      high[channel][step] += tolerance
    }
  }

  Band { spread, low, high }
}

// Returns them by channel, and then in order of time.
pub fn excursions(band: Band, channels: [List<F64>], path: [Pair]) -> List<Excursion> {
  proved require runs_forward(path)
  claim misses_none(result, band, channels, path)
  claim are_all_outside(result, band, channels, path)

  var found = List<Excursion>()
  for channel, samples in channels {
    found += runs_outside(band, channel, :above, samples, path)
    found += runs_outside(band, channel, :below, samples, path)
  }

  found.sorted_by(it => (it.channel, it.from.sample, it.from.step))
}

fn runs_outside(
  band: Band,
  channel: Size,
  side: Side,
  samples: [F64],
  path: [Pair],
) -> List<Excursion> {
  proved require runs_forward(path)
  claim every pair in path {
    if band.excludes(channel, side, samples, pair) {
      any run in result { run.covers(channel, side, pair.sample) }
    }
  }

  claim every run in result {
    run.channel == channel and run.is_outside(band, samples, path)
  }

  var runs = List<Excursion>()
  for at, pair in path {
    invariant every run in runs {
      run.channel == channel and run.side == side and run.is_outside(band, samples, path)
    }

    invariant runs.size == 0 or (at > 0 and runs[runs.size - 1].to.sample <= path[at - 1].sample)

    excess = band.excess(channel, side, pair.step, samples[pair.sample])
    if not (excess > 0.0) { continue }

    if edit runs.last() is some(last) and pair.sample <= last.to.sample + 1 {
      last.to = pair
      last.excess = max(last.excess, excess)
    } else {
      runs.push(Excursion { channel, side, from: pair, to: pair, excess })
    }
  }

  runs
}

// How far a value is past one edge of the band. It's positive only if the value is outside.
fn Band.excess(self, channel: Size, side: Side, step: Size, value: F64) -> F64 {
  claim (result > 0.0) == match side {
    :above => value > value_at(@high, channel, step)
    :below => value < value_at(@low, channel, step)
  }

  match side {
    :above => value - @high[channel][step]
    :below => @low[channel][step] - value
  }
}

// Whether each sample that's outside the band is in an excursion, for that channel and side.
pub spec fn misses_none(
  found: [Excursion],
  band: Band,
  channels: [List<F64>],
  path: [Pair],
) -> Bool {
  every channel, samples in channels {
    every side: Side {
      every pair in path {
        if band.excludes(channel, side, samples, pair) {
          any run in found { run.covers(channel, side, pair.sample) }
        }
      }
    }
  }
}

// Whether each sample of each excursion is outside the band, in that channel and on that side.
pub spec fn are_all_outside(
  found: [Excursion],
  band: Band,
  channels: [List<F64>],
  path: [Pair],
) -> Bool {
  every run in found {
    run.channel < channels.size and run.is_outside(band, channels[run.channel], path)
  }
}

spec fn Excursion.covers(self, channel: Int, side: Side, sample: Int) -> Bool {
  @channel == channel and @side == side and @from.sample <= sample <= @to.sample
}

spec fn Excursion.is_outside(self, band: Band, samples: [F64], path: [Pair]) -> Bool {
  @from.sample <= @to.sample and every sample in @from.sample..=@to.sample {
    any pair in path {
      pair.sample == sample and band.excludes(@channel, @side, samples, pair)
    }
  }
}

// Whether the pair's sample is past one edge of the band, at the pair's step.
spec fn Band.excludes(self, channel: Int, side: Side, samples: [F64], pair: Pair) -> Bool {
  pair.sample < samples.size and match side {
    :above => samples[pair.sample] > value_at(@high, channel, pair.step)
    :below => samples[pair.sample] < value_at(@low, channel, pair.step)
  }
}

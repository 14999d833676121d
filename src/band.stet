// The tolerance band around the curve, and where a recording leaves it.

import ./barycenter { Fit, Track }
import ./options { ChannelOptions, Options }
import ./path { Pair }
import ./series { Series, is_grid }

// The default for min_tolerance, as a share of the curve's range. Where the recordings happen to
// agree closely, the spread alone would make the band so thin that any ripple left it.
const default_tolerance_share = 0.05

// Each is indexed as the curve is, by channel and then by step.
pub data Band {
  // The root mean square of the matched samples' differences from the curve.
  spread: List<List<F64>>,
  // The band's edges. A value on an edge is inside.
  low: List<List<F64>>,
  high: List<List<F64>>,
}

pub spec fn Band.has_size(self, channels: Int, steps: Int) -> Bool {
  is_grid(@spread, channels, steps)
    and is_grid(@low, channels, steps)
    and is_grid(@high, channels, steps)
}

pub type Side = above | below

// A run of samples, including both ends, on one side of the band. A sample that's matched with
// several steps is outside if it's outside at any of them.
pub data Excursion {
  channel: Size,
  side: Side,
  from: Pair,
  to: Pair,
  // The farthest that it gets from the band's edge, in the channel's units.
  excess: F64,
}

pub fn around(fit: Fit, tracks: [Track], channels: [ChannelOptions], options: Options) -> Band {
  claim result.has_size(fit.curve.channels.size, fit.curve.length)

  spread = barycenter.spread(tracks, fit, options.votes)
  var low = copy fit.curve.channels, high = copy fit.curve.channels
  for channel, settings in channels {
    least = settings.min_tolerance else default_tolerance_share * fit.curve.range(channel)
    for step in 0..fit.curve.length {
      tolerance = max(options.band_width * spread[channel][step], least)
      low[channel][step] -= tolerance
      high[channel][step] += tolerance
    }
  }

  Band { spread, low, high }
}

// Returns them by channel, and then in order of time.
pub fn excursions(band: Band, recording: Series, path: [Pair]) -> List<Excursion> {
  var found = List<Excursion>()
  for channel, samples in recording.channels {
    for side in Side.all {
      for pair in path {
        excess = band.excess(channel, side, pair.step, samples[pair.sample])
        if excess <= 0.0 { continue }

        if edit found.last() is some(last) and last.continues_at(channel, side, pair.sample) {
          last.to = pair
          last.excess = max(last.excess, excess)
        } else {
          found.push(Excursion { channel, side, from: pair, to: pair, excess })
        }
      }
    }
  }

  found.sorted_by(it => (it.channel, it.from.sample, it.from.step))
}

// How far a value is past one edge of the band. It's positive only if the value is outside.
fn Band.excess(self, channel: Size, side: Side, step: Size, value: F64) -> F64 {
  match side {
    :above => value - @high[channel][step]
    :below => @low[channel][step] - value
  }
}

fn Excursion.continues_at(self, channel: Size, side: Side, sample: Size) -> Bool {
  @channel == channel and @side == side and sample <= @to.sample + 1
}

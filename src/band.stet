// The tolerance band around the curve, and where a recording leaves it.

import ./barycenter { Fit, Track }
import ./options { ChannelOptions, Options }
import ./path { Pair }
import ./series { Series }

// The default for min_tolerance, as a share of the curve's range. Where the recordings happen to
// agree closely, the spread alone would make the band so thin that any ripple left it.
const default_tolerance_share = 0.05

// Each is indexed as the curve is, by channel and then by step.
pub data Band {
  // The root mean square of the matched samples' differences from the curve.
  spread: List<List<F64>>,
  // The band's edges. A value on an edge is inside.
  low: List<List<F64>>,
  high: List<List<F64>>,
}

pub type Side = above | below

// A run of an alignment's pairs, including both ends, that's on one side of the band.
pub data Excursion {
  channel: Size,
  side: Side,
  from: Pair,
  to: Pair,
  // The farthest that it gets from the band's edge, in the channel's units.
  excess: F64,
}

pub fn around(fit: Fit, tracks: [Track], channels: [ChannelOptions], options: Options) -> Band {
  spread = barycenter.spread(tracks, fit, options.votes)
  var low = copy fit.curve.channels, high = copy fit.curve.channels
  for channel, settings in channels {
    least = settings.min_tolerance else default_tolerance_share * fit.curve.range(channel)
    for step in 0..fit.curve.length {
      tolerance = max(options.band_width * spread[channel][step], least)
      low[channel][step] -= tolerance
      high[channel][step] += tolerance
    }
  }

  Band { spread, low, high }
}

// Returns them by channel, and then in order of time.
pub fn excursions(band: Band, recording: Series, path: [Pair]) -> List<Excursion> {
  var found = List<Excursion>()
  for channel, samples in recording.channels {
    low = band.low[channel]
    high = band.high[channel]
    for run in path.chunks_by(
      pair => side_of(samples[pair.sample], low[pair.step], high[pair.step])
    ) {
      (from, to) = (run[0], run[run.size - 1])
      side = side_of(samples[from.sample], low[from.step], high[from.step]) else continue
      var excess = 0.0
      for Pair { sample, step } in run {
        excess = max(excess, max(samples[sample] - high[step], low[step] - samples[sample]))
      }

      found.push(Excursion { channel, side, from, to, excess })
    }
  }

  found
}

fn side_of(value: F64, low: F64, high: F64) -> Side? {
  if value > high { :above } else if value < low { :below } else { none }
}

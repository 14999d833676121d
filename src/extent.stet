// The level and size of a recording in one channel.

import ./recording { Recording, max_magnitude }

// The lowest and the highest of some samples.
pub data Extent { low: F64, high: F64 }

pub fn Extent.new(samples: [F64]) -> Extent {
  claim if samples.size > 0 and is_constant(samples) { result.is_flat() }

  var low = F64.infinity(), high = -F64.infinity()
  for at, value in samples {
    invariant if at == 0 { low == F64.infinity() and high == -F64.infinity() }
    invariant if at > 0 and is_constant(samples) { low == samples[0] and high == samples[0] }

    (low, high) = (min(low, value), max(high, value))
  }

  Extent { low, high }
}

pub spec fn is_constant(samples: [F64]) -> Bool {
  every value in samples { value == samples[0] }
}

pub fn Extent.range(self) -> F64 { @high - @low }

pub fn Extent.is_flat(self) -> Bool { @low == @high }

// How far up each value is, from 0 at the lowest to 1 at the highest. Stretching goes through this,
// since the ratio of two ranges could overflow.
pub fn Extent.shares_of(self, values: [F64]) -> List<F64> {
  values.map(value => (value - @low) / @range())
}

// The value that's a share of the way up.
pub fn Extent.at(self, share: F64) -> F64 { @low + share * @range() }

// The recordings' ranges, added up in each channel. Their mean could round to 0 if they're tiny.
pub data Ranges { count: Size, totals: List<F64> }

pub fn Ranges.new(recordings: [Recording]) -> Ranges {
  totals = List.filled_by(recordings[0].channels.size, channel => {
    recordings.sum(recording => Extent(recording.channels[channel]).range())
  })

  Ranges { count: recordings.size, totals }
}

// A recording's range over the mean range, in each channel.
pub fn Ranges.relative_sizes(self, recording: Recording) -> List<F64> {
  claim result.size == recording.channels.size

  List.filled_by(recording.channels.size, channel => {
    (range, total) = (Extent(recording.channels[channel]).range(), @totals[channel])
    if range == 0.0 and total == 0.0 { return 1.0 }
    if total == 0.0 { max_magnitude } else { min(F64(@count) * range / total, max_magnitude) }
  })
}

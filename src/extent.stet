// The level and size of a recording in one channel.

import ./recording { Recording }

// The lowest and the highest of some samples.
pub data Extent { low: F64, high: F64 }

pub fn Extent.new(samples: [F64]) -> Extent {
  claim if samples.size > 0 and is_constant(samples) { result.is_flat() }

  var low = F64.infinity(), high = -F64.infinity()
  for at, value in samples {
    invariant if at == 0 { low == F64.infinity() and high == -F64.infinity() }
    invariant if at > 0 and is_constant(samples) { low == samples[0] and high == samples[0] }

    (low, high) = (min(low, value), max(high, value))
  }

  Extent { low, high }
}

pub spec fn is_constant(samples: [F64]) -> Bool {
  every value in samples { value == samples[0] }
}

pub fn Extent.range(self) -> F64 { @high - @low }

pub fn Extent.is_flat(self) -> Bool { @low == @high }

// How far up each value is, from 0 at the lowest to 1 at the highest. Stretching goes through this,
// since the ratio of two ranges could overflow.
pub fn Extent.shares_of(self, values: [F64]) -> List<F64> {
  values.map(value => (value - @low) / @range())
}

// The value that's a share of the way up.
pub fn Extent.at(self, share: F64) -> F64 { @low + share * @range() }

// Each recording's range over the mean range, by recording and then by channel.
pub fn relative_sizes(recordings: [Recording]) -> List<List<F64>> {
  claim result.size == recordings.size
    and every at, sizes in result { sizes.size == recordings[at].channels.size }

  ranges = recordings.map(recording => recording.channels.map(samples => Extent(samples).range()))
  totals = List.filled_by(ranges[0].size, channel => ranges.sum(row => row[channel]))

  // This divides by the total, since the mean of tiny ranges could round to 0.
  ranges.map(row => List.filled_by(row.size, channel => {
    if totals[channel] == 0.0 { 1.0 } else { F64(ranges.size) * row[channel] / totals[channel] }
  }))
}

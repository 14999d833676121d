// The level and size of a recording in one channel.

import ./recording { Recording }

// The lowest and the highest of some samples.
pub data Extent { low: F64, high: F64 }

pub fn Extent.new(samples: [F64]) -> Extent {
  var low = F64.infinity(), high = -F64.infinity()
  for value in samples { (low, high) = (min(low, value), max(high, value)) }
  Extent { low, high }
}

pub fn Extent.range(self) -> F64 { @high - @low }

pub fn Extent.is_flat(self) -> Bool { @low == @high }

// How far up each value is, from 0 at the lowest to 1 at the highest. Stretching goes through this,
// since the ratio of two ranges could overflow.
pub fn Extent.shares_of(self, values: [F64]) -> List<F64> {
  values.map(value => (value - @low) / @range())
}

// The value that's a share of the way up.
pub fn Extent.at(self, share: F64) -> F64 { @low + share * @range() }

// Each recording's range over the mean range, by recording and then by channel.
pub fn relative_sizes(recordings: [Recording]) -> List<List<F64>> {
  ranges = recordings.map(recording => recording.channels.map(samples => Extent(samples).range()))
  totals = List.filled_by(ranges[0].size, channel => ranges.sum(row => row[channel]))

  // This divides by the total, since the mean of tiny ranges could round to 0.
  ranges.map(row => List.filled_by(row.size, channel => {
    if totals[channel] == 0.0 { 1.0 } else { F64(ranges.size) * row[channel] / totals[channel] }
  }))
}

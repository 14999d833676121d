import json { Json }
import sorted
import ./extent { Extent }

// Values over time, in one or more channels. Both a recording's samples and a curve are a Series.
pub type Series { pub readonly channels: List<List<F64>>, pub readonly length: Size }
  where length > 0 and channels.size > 0 and channels.all(values => values.size == length)

pub Series is Equal
pub Series is Json

pub fn Series.new(take channels: List<List<F64>>) -> Series {
  claim identical(result.channels, old channels)

  // allow(slow-guard): it reads one size for each channel, which is nothing beside an alignment.
  Series { length: channels[0].size, channels }
}

// Whether there's one row for each channel, with one value for each step.
pub spec fn is_grid(rows: [List<F64>], channels: Int, steps: Int) -> Bool {
  rows.size == channels and every row in rows { row.size == steps }
}

// It's NaN if there's no such value.
pub spec fn value_at(rows: [List<F64>], channel: Int, at: Int) -> F64 {
  if 0 <= channel < rows.size and 0 <= at < rows[channel].size {
    rows[channel][at]
  } else {
    F64.nan()
  }
}

pub spec fn Series.is_sized_like(self, other: Series) -> Bool {
  @channels.size == other.channels.size and @length == other.length
}

// The distance from a channel's lowest value to its highest.
pub fn Series.range(self, channel: Size) -> F64 { Extent(@channels[channel]).range() }

// A channel's value at a time from 0 to 1, which may be between two of its values.
pub fn Series.at_time(self, channel: Size, time: F64) -> F64 {
  values = @channels[channel]
  place = time * F64(@length - 1)
  before = min(place.floor().to_int() else panic("a time is from 0 to 1"), @length - 2)
  values[before] + (place - F64(before)) * (values[before + 1] - values[before])
}

// Of two middle values, this takes the mean.
pub fn median(values: [F64]) -> F64 {
  (sorted.quantiles(values, [0.5]) else panic("a median is of at least one number"))[0]
}

// Of two middle values, this takes the lesser. So over half of the values are at least as large.
pub fn lower_median(values: [F64]) -> F64 { values.sorted()[(values.size - 1) / 2] }

// Of two middle values, this takes the greater. So the median of whole numbers is one of them.
pub fn upper_median(values: [Size]) -> Size {
  claim is_upper_median(result, values) and values.has(result)

  values.sorted()[values.size / 2]
}

pub spec fn is_upper_median(middle: Int, values: [Size]) -> Bool {
  values.count(value => value < middle) <= values.size / 2 < values.count(value => value <= middle)
}

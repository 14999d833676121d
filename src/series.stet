// Values over time, in one or more channels. Both a recording's samples and a curve are a Series.
pub type Series { pub readonly channels: List<List<F64>>, pub readonly length: Size }
  where length > 0 and channels.size > 0 and channels.all(values => values.size == length)

pub fn Series.new(take channels: List<List<F64>>) -> Series {
  claim identical(result.channels, old channels)

  Series { length: channels[0].size, channels }
}

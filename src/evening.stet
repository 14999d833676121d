// Evens out the recordings' level and size, so that an alignment can't pass them off as timing.

import ./extent { Extent }
import ./options { ChannelOptions }
import ./recording { Recording }

// Returns the recordings to align. In the channels that ask for it, all but the flat ones reach
// from the mean of their lowest samples to the mean of their highest.
pub fn evened(recordings: [Recording], channels: [ChannelOptions]) -> List<Recording> {
  var found = copy recordings
  for channel, settings in channels {
    if not settings.even_out { continue }

    extents = recordings.map(recording => Extent(recording.channels[channel]))
    common = mean_extent(extents.filter(extent => not extent.is_flat())) else continue
    for at, extent in extents {
      if extent.is_flat() { continue }
      for edit value in found[at].channels[channel] { value = common.at(extent.share_of(value)) }
    }
  }

  found
}

fn mean_extent(extents: [Extent]) -> Extent? {
  if extents.is_empty() { return none }
  count = F64(extents.size)
  Extent { low: extents.sum(it => it.low) / count, high: extents.sum(it => it.high) / count }
}

// Tells the recordings that can be averaged together from those that have to be left out.

import ./options { Options }
import ./problem { Flaw }
import ./recording { Recording }

// A recording that wasn't averaged, and why.
pub data LeftOut {
  // Where it was among the recordings that were given, from 0.
  position: Size,
  name: Text,
  reason: Flaw,
}

// Both lists are in the order that the recordings were given.
pub data Sifted { kept: List<Recording>, left_out: List<LeftOut> }

pub fn sift(recordings: [Recording], options: Options) -> Sifted {
  channel_count = right_channel_count(recordings, options)
  var kept = List<Recording>(), left_out = List<LeftOut>(), kept_names = Set<Text>()
  for position, recording in recordings {
    if reason_to_leave_out(recording, channel_count, kept_names) is some(reason) {
      left_out.push(LeftOut { position, name: recording.name, reason })
    } else {
      kept.push(recording)
      kept_names.add(recording.name)
    }
  }

  Sifted { kept, left_out }
}

fn reason_to_leave_out(recording: Recording, channel_count: Size, kept_names: Set<Text>) -> Flaw? {
  if own_flaw(recording) is some(flaw) { return flaw }
  if recording.channels.size != channel_count {
    return :channels_unlike_kept(recording.channels.size, channel_count)
  }

  if kept_names.has(recording.name) { :repeated_name } else { none }
}

// It's 0, which suits no recording, if the options don't say and each has a flaw of its own.
fn right_channel_count(recordings: [Recording], options: Options) -> Size {
  if not options.channels.is_empty() { return options.channels.size }

  counts =
    recordings.filter_map(it => if own_flaw(it) is none { Size(it.channels.size) } else { none })
  commonest(counts) else 0
}

// Of several that are as common, this is the one that comes first.
fn commonest(numbers: [Size]) -> Size? {
  var tally = Map<Size, Int>()
  for number in numbers { tally.increment(number) }
  numbers.max_by(number => tally[number])
}

fn own_flaw(recording: Recording) -> Flaw? { recording.flaw(recording.channels.size) }

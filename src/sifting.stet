// Tells the recordings that can be averaged together from those that have to be left out.

import ./options { Options }
import ./problem { Flaw }
import ./recording { Recording, are_usable }

// A recording that wasn't averaged, and why.
pub data LeftOut {
  // Where it was among the recordings that were given, from 0.
  position: Size,
  name: Text,
  reason: Flaw,
}

// Both lists are in the order that the recordings were given.
pub data Sifted { kept: List<Recording>, left_out: List<LeftOut> }

pub fn sift(recordings: [Recording], options: Options) -> Sifted {
  spec count = right_channel_count(recordings, options)
  claim identical(result.kept, kept_among(recordings, count, recordings.size))
  claim lists_the_rest(result.left_out, recordings, count, recordings.size)
  claim result.kept.size + result.left_out.size == recordings.size

  // Something is kept if anything could be averaged, and it's never refused as bad input.
  claim if has_good_one(recordings, options) { result.kept.size > 0 }
  claim if result.kept.size > 0 {
    are_usable(result.kept) and options.suit(result.kept[0].channels.size)
  }

  channel_count = right_channel_count(recordings, options)
  var kept = List<Recording>(), left_out = List<LeftOut>(), kept_names = Set<Text>()
  for position, recording in recordings {
    // Both lists are right for the recordings so far.
    invariant identical(kept, kept_among(recordings, count, position))
    invariant lists_the_rest(left_out, recordings, count, position)
    invariant every name: Text {
      kept_names.has(name) == is_taken(name, recordings, count, position)
    }

    invariant kept.size > 0 or every at in 0..position { not recordings[at].is_usable(count) }
    invariant every at, one in kept {
      one.is_usable(count)
        and kept_names.has(one.name)
        and every earlier in 0..at { kept[earlier].name != one.name }
    }

    if reason_to_leave_out(recording, channel_count, kept_names) is some(reason) {
      left_out.push(LeftOut { position, name: recording.name, reason })
    } else {
      kept.push(recording)
      kept_names.add(recording.name)
    }
  }

  Sifted { kept, left_out }
}

fn reason_to_leave_out(recording: Recording, channel_count: Size, kept_names: Set<Text>) -> Flaw? {
  if own_flaw(recording) is some(flaw) { return flaw }
  if recording.channels.size != channel_count {
    return :channels_unlike_kept(recording.channels.size, channel_count)
  }

  if kept_names.has(recording.name) { :repeated_name } else { none }
}

// It's 0, which suits no recording, if the options don't say and each has a flaw of its own.
pub fn right_channel_count(recordings: [Recording], options: Options) -> Size {
  spec sound = recordings.filter(it => it.is_usable(it.channels.size))
  claim if options.channels.size > 0 {
    result == options.channels.size
  } else {
    sound.size == 0 or is_first_commonest(result, sound.map(it => it.channels.size))
  }

  claim if has_good_one(recordings, options) {
    any it in recordings { it.is_usable(result) }
  }

  if not options.channels.is_empty() { return options.channels.size }

  counts =
    recordings.filter_map(it => if own_flaw(it) is none { Size(it.channels.size) } else { none })
  commonest(counts) else 0
}

// Of several that are as common, this is the one that comes first.
fn commonest(numbers: [Size]) -> Size? {
  claim if result is some(number) { is_first_commonest(number, numbers) } else { numbers.size == 0 }

  var tally = Map<Size, Int>()
  for at, number in numbers {
    invariant every other: Size { (tally.get(other) else 0) == numbers[..at].count_of(other) }

    tally.increment(number)
  }

  numbers.max_by(number => tally[number])
}

fn own_flaw(recording: Recording) -> Flaw? { recording.flaw(recording.channels.size) }

// The rest is what the claims mean by the kept recordings, and by a true list of the others.
// `count` is the right number of channels, and only the recordings before `end` are looked at.

pub spec fn has_good_one(recordings: [Recording], options: Options) -> Bool {
  any it in recordings {
    it.is_usable(it.channels.size) and options.suit(it.channels.size)
  }
}

spec fn is_first_commonest(number: Int, numbers: [Int]) -> Bool {
  any first, one in numbers {
    one == number and every at, other in numbers {
      numbers.count_of(other) <= numbers.count_of(number)
        and if at < first { numbers.count_of(other) < numbers.count_of(number) }
    }
  }
}

spec fn is_taken(name: Str, recordings: [Recording], count: Int, end: Int) -> Bool {
  any at, recording in recordings {
    at < end and recording.name == name and recording.is_usable(count)
  }
}

spec fn is_kept(at: Int, recordings: [Recording], count: Int) -> Bool {
  0 <= at < recordings.size
    and recordings[at].is_usable(count)
    and not is_taken(recordings[at].name, recordings, count, at)
}

spec fn kept_among(recordings: [Recording], count: Int, end: Int) -> [Recording] {
  if not 0 < end <= recordings.size { return [] }
  earlier = kept_among(recordings, count, end - 1)
  if is_kept(end - 1, recordings, count) { earlier + [recordings[end - 1]] } else { earlier }
}

// Whether the list has just those that aren't kept, once each and in order, for true reasons.
pub spec fn lists_the_rest(
  left_out: [LeftOut],
  recordings: [Recording],
  count: Int,
  end: Int,
) -> Bool {
  (every it in left_out { it.position < end and it.is_true(recordings, count) })
    and (every at in 1..left_out.size { left_out[at - 1].position < left_out[at].position })
    and every at in 0..end {
      is_kept(at, recordings, count) != any it in left_out { it.position == at }
    }
}

spec fn LeftOut.is_true(self, recordings: [Recording], count: Int) -> Bool {
  if @position >= recordings.size { return false }
  recording = recordings[@position]
  @name == recording.name and match @reason {
    :repeated_name => is_taken(@name, recordings, count, @position)
    :channels_unlike_kept(found, expected) =>
      recording.has_flaw(:channel_count(found, expected), count)
    :channel_count(_, _) => false  // That speaks of the first recording, which may be left out.
    else => recording.has_flaw(@reason, count)
  }
}

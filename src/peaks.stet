// Finds the peaks and dips whose height the curve has to keep.
//
// Most turns in a noisy recording are neither, and keeping those would fill the curve with noise.

import ./noise { Noise }
import ./recording { Recording }
import ./series { Series }

// A flank is narrow if it makes this share of its fall within this many samples.
const foot_share = 0.95
const narrow_samples = 6

// Multiplying by the sign turns a dip into a peak.
pub table Turn | sign: F64 {
  peak         | 1.0
  dip          | -1.0
}

// Whether a value is at least as high as a height, or for a dip as low.
pub fn Turn.reaches(self, value: F64, height: F64) -> Bool {
  claim result == if self == :peak { height <= value } else { value <= height }

  match self {
    :peak => value >= height
    :dip => value <= height
  }
}

// The top of a peak or the bottom of a dip, at a sample of a recording or a step of a curve.
pub data Peak {
  at: Size,
  channel: Size,
  turn: Turn,
  // Whether every recording has one of exactly this height, though it may not be the same one.
  is_shared: Bool,
}

// A run of equal values, including both ends, where a series turns round, starts or ends.
data Top { first: Size, last: Size, turn: Turn }

data Height { turn: Turn, bits: u64 }

// The heights of top that every recording has in one channel, and those that they all have equally
// often.
pub type CommonHeights { in_all: Set<Height>, equally_often: Set<Height> }

pub fn CommonHeights.new(recordings: [Recording], channel: Size) -> CommonHeights {
  claim every height: Height {
    if every recording in recordings {
      channel < recording.channels.size and has_lone_top(recording.channels[channel], height)
    } {
      result.in_all.has(height)
    }
  }

  expected = count_tops(recordings[0].channels[channel])
  var in_all = Set.of(expected.keys()), equally_often = copy in_all
  for recording in recordings[1..] {
    if in_all.is_empty() { break }
    counts = count_tops(recording.channels[channel])
    in_all.retain(height => counts.has(height))
    equally_often.retain(height => counts.get(height) == expected[height])
  }

  CommonHeights { in_all, equally_often }
}

// Returns the tops that are shared, and those that are sharp: they're the highest within reach, and
// stand out from the noise at that distance. The marks are where the series has its landmarks.
pub fn find(
  series: Series,
  marks: Set<Int>,
  common: [CommonHeights],
  noises: [Noise],
  reach: Size,
) -> List<Peak> {
  claim every channel, values in series.channels {
    channel < common.size and finds_shared(result, values, channel, marks, common[channel])
  }

  var found = List<Peak>()
  for channel, values in series.channels {
    found += find_in_channel(series, channel, marks, common[channel], noises[channel], reach)
  }

  found
}

fn find_in_channel(
  series: Series,
  channel: Size,
  marks: Set<Int>,
  common: CommonHeights,
  noise: Noise,
  reach: Size,
) -> List<Peak> {
  require channel < series.channels.size
  claim finds_shared(result, series.channels[channel], channel, marks, common)

  values = series.channels[channel]
  max_top = noise.max_top(series.range(channel))
  var found = List<Peak>()
  all_tops = tops(values)
  for done, top in all_tops {
    invariant every earlier in all_tops[..done] {
      if earlier.first == earlier.last
          and is_shared_top(values, earlier.first, earlier.turn, marks, common) {
        found.has(Peak { at: earlier.first, channel, turn: earlier.turn, is_shared: true })
      }
    }

    height = top.height(values)
    stands_out = top.rise(values, reach) > max_top
    if not (stands_out or common.in_all.has(height)) { continue }

    spec before = found
    places = top.places(marks, values.size)
    for count, at in places {
      invariant before.is_prefix_of(found)
      invariant every earlier in places[..count] {
        if top.first == top.last and is_shared_top(values, earlier, top.turn, marks, common) {
          any peak in found {
            peak == Peak { at: top.first, channel, turn: top.turn, is_shared: true }
          }
        }
      }

      // Noise that's rounded repeats its heights too, but seldom equally often everywhere.
      is_shared = common.equally_often.has(height) or (marks.has(at) and common.in_all.has(height))
      peak = Peak { at, channel, turn: top.turn, is_shared }
      if is_shared or (stands_out and peak.is_highest(series, reach)) { found.push(peak) }
    }
  }

  found
}

// Whether nothing within reach is higher, or for a dip lower. Of equal tops, the first counts.
pub fn Peak.is_highest(self, series: Series, reach: Size) -> Bool {
  values = series.channels[@channel]
  height = @turn.sign * values[@at]
  var is_same_top = true
  for distance in 1..=reach {
    if values.get(@at + distance) is some(later) and @turn.sign * later > height { return false }
    earlier = values.get(@at - distance) else continue
    is_same_top = is_same_top and earlier == values[@at]
    if not is_same_top and @turn.sign * earlier >= height { return false }
  }

  true
}

// How many samples lead from the top to its foot, going back (-1) or on (1). It's 0 if the flank
// isn't narrow, or is lost in the noise.
pub fn Peak.narrow_flank(self, series: Series, noises: [Noise], direction: Int) -> Size {
  values = series.channels[@channel]
  var falls: List<F64> = [0.0]
  for distance in 1..=2 * narrow_samples {
    value = values.get(@at + direction * distance) else break
    fall = @turn.sign * (values[@at] - value)
    if fall <= falls[distance - 1] { break }
    falls.push(fall)
  }

  depth = falls[falls.size - 1]
  foot = falls.partition_point(fall => fall < foot_share * depth)
  if foot <= narrow_samples and depth > noises[@channel].max_swing() { foot } else { 0 }
}

// For each value, whether it's at the top of a peak or the bottom of a dip.
pub fn turns_of(values: [F64]) -> List<Turn?> {
  claim result.size == values.size and every at in 0..values.size {
    every turn: Turn {
      if is_top(values, at, turn) { result[at] == turn }
    }
  }

  var turns = List<Turn?>.filled(values.size, none)
  all_tops = tops(values)
  for done, top in all_tops {
    invariant every earlier in all_tops[..done] {
      every at in earlier.first..=earlier.last { turns[at] == earlier.turn }
    }

    for at in top.first..top.last + 1 { turns[at] = top.turn }
  }

  turns
}

fn tops(values: [F64]) -> List<Top> {
  claim has_flat_tops(result, values, values.size) and are_apart(result, values.size)

  var found = List<Top>(), first = 0
  for last, value in values {
    invariant 0 <= first <= last
      and (first == last or last == values.size or values[last - 1] == values[last])
    invariant every at in first..last { last < values.size and values[at] == values[last] }
    invariant first == 0 or first == values.size or values[first - 1] != values[first]

    if values.get(last + 1) == value { continue }

    // At an end there's only one side to compare with.
    (before, after) = (values.get(first - 1) else value, values.get(last + 1) else value)
    (is_peak, is_dip) = (value >= max(before, after), value <= min(before, after))
    if is_peak != is_dip {
      found.push(Top { first, last, turn: if is_peak { :peak } else { :dip } })
    }

    first = last + 1
  }

  found
}

fn count_tops(values: [F64]) -> Map<Height, Int> {
  claim every height: Height {
    if has_lone_top(values, height) { result.has(height) }
  }

  var counts = Map<Height, Int>()
  for top in tops(values) { counts.increment(top.height(values)) }
  counts
}

// Adding 0 gives -0 the same bits as 0.
fn Top.height(self, values: [F64]) -> Height {
  Height { turn: @turn, bits: (values[@first] + 0.0).bits() }
}

// The samples that stand for a flat top: the series' end, or else its landmarks, or else its
// middle.
fn Top.places(self, marks: Set<Int>, length: Size) -> List<Int> {
  claim if @first == @last { result == [@first] }

  if @first == 0 { return [0] }
  if @last == length - 1 { return [@last] }
  marked = List.filled_by(@last + 1 - @first, at => @first + at).filter(at => marks.has(at))
  if marked.is_empty() { [(@first + @last) / 2] } else { marked }
}

// How far the top stands out from what's a distance away, on the side where that's less.
fn Top.rise(self, values: [F64], distance: Size) -> F64 {
  before = values[max(@first - distance, 0)]
  after = values[min(@last + distance, values.size - 1)]
  min(@turn.sign * (values[@first] - before), @turn.sign * (values[@first] - after))
}

// Whether a sample is higher than those on both sides of it, or for a dip lower.
spec fn is_lone_top(values: [F64], at: Int, turn: Turn) -> Bool {
  0 < at < values.size - 1 and is_flat_top(values, at, at, turn)
}

// Whether a sample is at a top, which may be flat or at an end. What's next to it or its repeats is
// lower, or for a dip higher.
pub spec fn is_top(values: [F64], at: Int, turn: Turn) -> Bool {
  any first in 0..=at {
    any last in at..values.size { is_flat_top(values, first, last, turn) }
  }
}

spec fn is_flat_top(values: [F64], first: Int, last: Int, turn: Turn) -> Bool {
  0 <= first <= last < values.size
    and last - first < values.size - 1
    and (every at in first..=last { values[at] == values[first] })
    and (first == 0 or is_beyond(values[first], values[first - 1], turn))
    and (last == values.size - 1 or is_beyond(values[first], values[last + 1], turn))
}

// Whether the list has each top that ends before a sample.
spec fn has_flat_tops(found: [Top], values: [F64], end: Int) -> Bool {
  every top: Top {
    if top.last < end and is_flat_top(values, top.first, top.last, top.turn) { found.has(top) }
  }
}

// Whether the tops are in order, don't overlap, and end before a sample.
spec fn are_apart(found: [Top], end: Int) -> Bool {
  every later, top in found {
    top.first <= top.last < end and every at in 0..later { found[at].last < top.first }
  }
}

spec fn is_beyond(value: F64, other: F64, turn: Turn) -> Bool {
  if turn == :peak { value > other } else { value < other }
}

spec fn height_at(values: [F64], at: Int, turn: Turn) -> Height {
  Height { turn, bits: ((values.get(at) else 0.0) + 0.0).bits() }
}

spec fn has_lone_top(values: [F64], height: Height) -> Bool {
  any at in 0..values.size {
    is_lone_top(values, at, height.turn) and height_at(values, at, height.turn) == height
  }
}

// Whether a top's height is in every recording, and it's either marked or in each equally often.
spec fn is_shared_top(
  values: [F64],
  at: Int,
  turn: Turn,
  marks: Set<Int>,
  common: CommonHeights,
) -> Bool {
  height = height_at(values, at, turn)
  common.in_all.has(height) and (marks.has(at) or common.equally_often.has(height))
}

spec fn finds_shared(
  found: [Peak],
  values: [F64],
  channel: Size,
  marks: Set<Int>,
  common: CommonHeights,
) -> Bool {
  every at in 0..values.size {
    every turn: Turn {
      if is_lone_top(values, at, turn) and is_shared_top(values, at, turn, marks, common) {
        any peak in found {
          peak.at == at and peak.channel == channel and peak.turn == turn and peak.is_shared
        }
      }
    }
  }
}

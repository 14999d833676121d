// Draws recordings around one peak or dip, and checks the curve against what was drawn.

import random
import typicalshape { ChannelOptions, Landmark, Options, Recording, Shape, Steps, Votes, average }
import ./generators { Feature, random_peak }
import ./helpers { bell, highest }

// The feature is in the last channel, times the scale, and has its top at these samples.
data OnePeak { feature: Feature, scale: F64, recordings: List<Recording>, tops: List<Int> }

// A peak of height 10, from 1 to 40 samples wide. It may have a flat top, or run into a dip.
fn varied_peak(edit rng: random.Rng) -> Feature {
  is_wide = rng.chance(0.2)
  var peak = random_peak(edit rng, 10.0, if is_wide { 20 } else { 4 })
  if rng.chance(0.15) { peak.samples.insert(peak.top, 10.0) }
  if not is_wide and rng.chance(0.3) { peak.samples += [-2.0, -6.0, -3.0] }
  peak
}

// Each recording has rests of any length around the feature. None, some or all mark its top.
fn OnePeak.new(edit rng: random.Rng) -> OnePeak {
  feature = varied_peak(edit rng)
  scale = [1.0, -1.0, 0.07, -123.456][rng.below(4)]
  longest_rest = [4, 20, 70][rng.below(3)]
  noise = [0.0, 0.0, 0.1][rng.below(3)]
  share_marked = [0.0, 0.5, 1.0][rng.below(3)]
  has_flat_channel = rng.chance(0.2)

  var recordings = List<Recording>(), tops = List<Int>()
  for number in 0..1 + rng.below(5) {
    before = List.filled_by(1 + rng.below(longest_rest), _ => noise * rng.normal())
    after = List.filled_by(1 + rng.below(longest_rest), _ => noise * rng.normal())
    samples = (before + feature.samples + after).map(value => scale * value)
    var recording = Recording { name: "{rng.below(100)} {number}", channels: [samples] }
    if has_flat_channel { recording.channels.insert(0, samples.map(_ => 1.0)) }

    top = before.size + feature.top
    if rng.chance(share_marked) {
      recording.landmarks.push(Landmark { name: "top", sample: top })
    }

    recordings.push(recording)
    tops.push(top)
  }

  OnePeak { feature, scale, recordings, tops }
}

// The steps can always hold the feature, with one to spare on each side.
fn random_options(edit rng: random.Rng, feature: Feature) -> Options {
  spare = rng.below(if rng.chance(0.5) { 10 } else { 120 })
  Options {
    steps: if rng.chance(0.6) { Steps(feature.samples.size + 2 + spare) } else { none },
    votes: Votes.all[rng.below(2)],
  }
}

// The feature's channel of the curve, scaled back to a peak of height 10.
fn OnePeak.upright(self, shape: Shape) -> List<F64> {
  shape.curve[shape.curve.size - 1].map(value => value / @scale)
}

fn OnePeak.typical_time(self) -> F64 {
  durations = @recordings.map(recording => recording.channels[0].size - 1)
  times = List.filled_by(@tops.size, at => F64(@tops[at]) / F64(durations[at])).sorted()
  (times[(times.size - 1) / 2] + times[times.size / 2]) / 2.0
}

fn is_height(value: F64?, height: F64) -> Bool { value is some(it) and it.is_near(height, 1e-9) }

test "a shared peak or dip keeps its height, and a marked top is at its landmark" (seed: u32) {
  var rng = random.new(seed)
  case = OnePeak(edit rng)
  shape = average(case.recordings, random_options(edit rng, case.feature))
  curve = case.upright(shape)
  expect is_height(curve.max(), 10.0)
  if case.feature.samples.has(-6.0) { expect is_height(curve.min(), -6.0) }
  if shape.landmarks.get("top") is some(step) { expect is_height(curve[step], 10.0) }
}

test "a shared peak comes at the typical time, if there's room for it there" (seed: u32) {
  var rng = random.new(seed)
  case = OnePeak(edit rng)
  curve = case.upright(average(case.recordings, random_options(edit rng, case.feature)))
  typical = case.typical_time() * F64(curve.size - 1)
  width = F64(case.feature.samples.size)
  if typical <= width or typical >= F64(curve.size - 1) - width { return }

  // A lone recording shares all of its noise, and that takes up room too.
  if case.recordings.size == 1 { return }

  // Time is known to a step or a sample. A flat top or a dip shares the room with the top.
  shortest = case.recordings.map(recording => recording.channels[0].size).min() else 0
  unit = max(1.0, F64(curve.size - 1) / F64(shortest - 1))
  is_plain = case.feature.samples.count(value => value == 10.0 or value == -6.0) == 1
  tops = List.filled_by(curve.size, step => step).filter(step => is_height(curve[step], 10.0))
  tolerance = unit * (if is_plain { 1.0 } else { 1.0 + width / 2.0 })
  expect tops.any(step => (F64(step) - typical).abs() <= tolerance)
}

test "a shared peak keeps its height in a channel that only follows the alignment" (seed: u32) {
  var rng = random.new(seed), case = OnePeak(edit rng)
  for edit recording in case.recordings {
    samples = recording.channels[recording.channels.size - 1]
    recording.channels = [samples.map(value => 3.0 * value), samples]
  }

  channels: List<ChannelOptions> = [ChannelOptions {}, ChannelOptions { weight: 0.0 }]
  options = Options { ..random_options(edit rng, case.feature), channels }
  expect is_height(case.upright(average(case.recordings, options)).max(), 10.0)
}

// No two of these have the same samples, since the noise is on the spike too.
test "a noisy heartbeat's spike is as high as the recordings' own" (seed: u32) {
  var rng = random.new(seed)
  width = 1.0 + 2.0 * rng.float()
  is_marked = rng.chance(0.5)
  recordings = List.filled_by(3 + rng.below(4), number => {
    (top, after) = (30 + rng.below(20), 0.2 + 0.1 * rng.float())
    samples = List.filled_by(90 + rng.below(41), at => {
      bell(F64(at), F64(top), width)
        + after * bell(F64(at), F64(top + 30), 7.0)
        + 0.002 * rng.normal()
    })

    landmarks: List<Landmark> = if is_marked { [Landmark { name: "top", sample: top }] } else { [] }
    Recording { name: "{number}", channels: [samples], landmarks }
  })

  steps: Steps? = [none, 101, 40][rng.below(3)]
  top = average(recordings, Options { steps }).curve[0].max()
  expect top is some(height) and height.is_near(1.0, 0.01)
}

test "a shared peak keeps its height with the least shift that lines it up" (seed: u32) {
  var rng = random.new(seed)
  feature = varied_peak(edit rng)
  tops = List.filled_by(2 + rng.below(4), _ => 30 + rng.below(20))
  recordings = List.filled_by(tops.size, at => {
    var samples = List.filled(tops[at] - feature.top, 0.0) + feature.samples
    samples.grow_to(81, 0.0)
    Recording { name: "{at}", channels: [samples] }
  })

  case = OnePeak { feature, scale: 1.0, recordings, tops }
  farthest = tops.map(top => (F64(top) - 80.0 * case.typical_time()).abs()).max() else 0.0
  max_shift = Size((farthest - 1e-9).ceil().to_int(0, 80) else panic("a top is at a sample"))
  shape = average(recordings, Options { max_shift, votes: Votes.all[rng.below(2)] })
  expect is_height(case.upright(shape).max(), 10.0)
}

// A limit that the recordings don't need to pass should cost them nothing.
test "a noisy peak is as high with the least shift that lines it up as with no limit" (seed: u32) {
  var rng = random.new(seed)
  width = 1.0 + 5.0 * rng.float()
  tops = List.filled_by(2 + rng.below(5), _ => 25 + rng.below(31)).sorted()
  recordings = List.filled_by(tops.size, number => {
    samples =
      List.filled_by(81, at => bell(F64(at), F64(tops[number]), width) + 0.002 * rng.normal())
    Recording { name: "{rng.below(100)} {number}", channels: [samples] }
  })

  twice_typical = tops[(tops.size - 1) / 2] + tops[tops.size / 2]
  farthest = tops.map(top => (2 * top - twice_typical).abs().ceil_div(2)).max() else 0
  free = highest(average(recordings).curve[0])
  limited = highest(average(recordings, Options { max_shift: Size(farthest) }).curve[0])
  expect limited.is_near(free, 0.02)
}

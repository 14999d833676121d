// Draws recordings that share several peaks and dips, with several landmarks.

import random
import typicalshape { Landmark, Options, Recording, Shape, Steps, Votes, average }
import ./generators { Feature, random_peak, random_steps }

const heights: List<F64> = [10.0, 9.0, 7.5, 4.0, 1.0, -2.0, -5.5, -6.0, -10.0]

// A feature that every recording has in one channel.
data ChannelFeature { channel: Size, feature: Feature }

// The features are in order of time.
data ManyPeaks { features: List<ChannelFeature>, recordings: List<Recording> }

// Two to five peaks and dips, each from 1 to 7 samples wide. Some may have the same height.
fn several_peaks(edit rng: random.Rng, channels: Size) -> List<ChannelFeature> {
  List.filled_by(2 + rng.below(4), _ => {
    height = heights[rng.below(heights.size)]
    feature = random_peak(edit rng, height, 4)
    ChannelFeature { channel: rng.below(channels), feature }
  })
}

// Each recording has rests of any length around the features. It marks a share of the tops, and may
// mark a sample of each rest.
fn ManyPeaks.new(edit rng: random.Rng, share_marked: F64) -> ManyPeaks {
  channel_count = 1 + rng.below(2)
  features = several_peaks(edit rng, channel_count)
  longest_rest = [3, 12, 40][rng.below(3)]
  noise = [0.0, 0.0, 0.02][rng.below(3)]
  share_of_rests = [0.0, 0.5, 1.0][rng.below(3)]

  recordings = List.filled_by(2 + rng.below(4), number => {
    var channels = List.filled(channel_count, List<F64>()), landmarks = List<Landmark>()
    for at in 0..=features.size {
      rest = 1 + rng.below(longest_rest)
      if rng.chance(share_of_rests) {
        landmarks.push(Landmark { name: "rest {at}", sample: channels[0].size + rng.below(rest) })
      }

      for edit samples in channels { samples += List.filled_by(rest, _ => noise * rng.normal()) }

      ChannelFeature { channel: own, feature } = features.get(at) else break
      if rng.chance(share_marked) {
        landmarks.push(Landmark { name: "top {at}", sample: channels[0].size + feature.top })
      }

      for channel, edit samples in channels {
        samples += feature.samples.map(value => if channel == own { value } else { 0.0 })
      }
    }

    Recording { name: "{rng.below(100)} {number}", channels, landmarks }
  })

  ManyPeaks { features, recordings }
}

// The curve has the median length, or is at least as long as every recording.
fn ManyPeaks.roomy_options(self, edit rng: random.Rng) -> Options {
  longest = @recordings.map(recording => recording.channels[0].size).max() else 0
  Options { steps: random_steps(edit rng, longest, 60), votes: Votes.all[rng.below(2)] }
}

fn ChannelFeature.is_at(self, shape: Shape, step: Int) -> Bool {
  shape.curve[@channel][step].is_near(@feature.height(), 1e-9)
}

// Whether the curve has each feature's height, in their order, and a marked one at its landmark.
fn ManyPeaks.is_kept_by(self, shape: Shape) -> Bool {
  var step = 0
  for at, feature in @features {
    if shape.landmarks.get("top {at}") is some(marked) and not feature.is_at(shape, marked) {
      return false
    }

    while step < shape.times.size and not feature.is_at(shape, step) { step += 1 }
    step += 1
  }

  step <= shape.times.size
}

test "several shared peaks and dips all keep their heights, whichever are marked" (seed: u32) {
  var rng = random.new(seed)
  case = ManyPeaks(edit rng, share_marked: [0.0, 0.5, 1.0][seed % 3])
  expect case.is_kept_by(average(case.recordings, case.roomy_options(edit rng)))
}

test "peaks and dips that every recording marks keep their heights in the fewest steps allowed" (
  seed: u32,
) {
  var rng = random.new(seed)
  case = ManyPeaks(edit rng, share_marked: 1.0)

  // There's one for each of the features' samples, each landmark and each end.
  steps = Steps(case.features.sum(it => it.feature.samples.size + 2) + 3)
  shape = average(case.recordings, Options { steps, votes: Votes.all[rng.below(2)] })
  expect case.is_kept_by(shape)
}

// Whole-number readings often give one peak the height that another has in the next recording, or
// that a flank has. Neither makes it a shared peak.
test "each of several nearby peaks has the mean of its own heights" (seed: u32) {
  var rng = random.new(seed)
  (peak_count, rest, sign) = (2 + rng.below(2), 1 + rng.below(4), [1.0, -1.0][rng.below(2)])
  (has_flanks, is_marked) = (rng.chance(0.5), rng.chance(0.5))

  // Only a mark can say where a peak is that's missing.
  choices: List<F64> = if is_marked and not has_flanks {
    [0.0, 10.0, 11.0, 20.0]
  } else {
    [9.0, 10.0, 11.0]
  }

  drawn = List.filled_by(2 + rng.below(3), _ => {
    List.filled_by(peak_count, _ => choices[rng.below(choices.size)])
  })

  recordings = List.filled_by(drawn.size, number => {
    var samples: List<F64> = [0.0], landmarks = List<Landmark>()
    for at, height in drawn[number] {
      flank: List<F64> = if has_flanks { [height - 2.0] } else { [] }
      if is_marked {
        landmarks.push(Landmark { name: "{at}", sample: samples.size + flank.size })
      }

      samples += flank + [height] + flank + List.filled(rest, 0.0)
    }

    Recording { name: "{number}", channels: [samples.map(value => sign * value)], landmarks }
  })

  curve = average(recordings).curve[0]
  for at in 0..peak_count {
    top = if has_flanks { 2 + at * (3 + rest) } else { 1 + at * (1 + rest) }
    expect curve[top].is_near(sign * drawn.sum(row => row[at]) / F64(drawn.size), 1e-9)
  }
}

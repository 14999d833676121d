// Draws the inputs, and the parts of them, that the tests of several subjects use.

import random
import typicalshape {
  Amount, ChannelOptions, Landmark, Norm, Options, Recording, Shape, Steps, average,
}

// Half of the time it leaves the choice to `average`. Otherwise it's one of a count of lengths.
pub fn random_steps(edit rng: random.Rng, fewest: Size, count: Size) -> Steps? {
  if rng.chance(0.5) { Steps(fewest + rng.below(count)) } else { none }
}

// Noise of about 1, in which each sample keeps a share of the one before, as after a filter.
pub fn filtered_noise(edit rng: random.Rng, length: Size, kept: F64) -> List<F64> {
  var values: List<F64> = [rng.normal()]
  for at in 1..length {
    values.push(kept * values[at - 1] + (1.0 - kept * kept).sqrt() * rng.normal())
  }

  values
}

// The samples of a peak or a dip, and which of them is its top.
pub data Feature { samples: List<F64>, top: Size }

pub fn Feature.height(self) -> F64 { @samples[@top] }

// Each flank has fewer samples than the limit. A negative height gives a dip.
pub fn random_peak(edit rng: random.Rng, height: F64, flank_limit: Size) -> Feature {
  rise = List.filled_by(rng.below(flank_limit), _ => rng.float()).sorted()
  fall = List.filled_by(rng.below(flank_limit), _ => rng.float()).sorted().reversed()
  Feature { samples: (rise + [1.0] + fall).map(share => share * height), top: rise.size }
}

// Has flat stretches, ties, noise, and landmarks that are missing, shared or at an end.
pub fn random_recording(
  edit rng: random.Rng,
  name: Str,
  channel_count: Size,
  scale: F64,
) -> Recording {
  longest = rng.choice([1, 4, 25]) else 1
  length = 2 + rng.below(longest)
  noise = F64(rng.below(2))
  channels = List.filled_by(channel_count, _ => {
    List.filled_by(length, _ => scale * (F64(rng.below(3)) + noise * rng.float()))
  })

  samples = List.filled_by(5, _ => rng.below(length)).sorted()
  var landmarks = List.filled_by(5, at => Landmark { name: "mark {at}", sample: samples[at] })
  share_marked = rng.float()
  landmarks.retain(_ => rng.chance(share_marked))
  rng.shuffle(edit landmarks)
  Recording { name, channels, landmarks }
}

// Some odd recordings that can be averaged, and any options but `skip_bad`.
pub fn random_input(edit rng: random.Rng) -> (List<Recording>, Options) {
  channel_count = 1 + rng.below(3)
  scale = [1.0, 1.0, -1e-30, 1e89][rng.below(4)]
  count = 1 + rng.below(10)
  share_evened = [0.0, 0.0, 0.5, 1.0][rng.below(4)]
  recordings = List.filled_by(count, at => random_recording(edit rng, "{at}", channel_count, scale))
  options = Options {
    steps: random_steps(edit rng, 2, 30),
    channels: List.filled_by(channel_count, _ => ChannelOptions {
      weight: F64(rng.below(3)),
      min_tolerance: if rng.chance(0.5) { Amount(scale.abs() * rng.float()) } else { none },
      even_out: rng.chance(share_evened),
    }),
    max_shift: if rng.chance(0.3) { Size(rng.below(4)) } else { none },
    votes: if rng.chance(0.5) { :per_recording } else { :per_sample },
    max_rounds: rng.below(8),
    band_width: 2.0 * rng.float(),
    timing_tolerance: [0.05, 0.0, 0.2][rng.below(3)],
  }

  (recordings, options)
}

// A recording that the norm has to accept. Its scale may be far from that of the others.
pub fn stranger(edit rng: random.Rng, norm: Norm) -> Recording {
  scale = [1.0, 1.0, -1e-30, 1e89][rng.below(4)]
  recording = random_recording(edit rng, "0", norm.curve.size, scale)
  names = norm.landmarks.keys().sorted_by(name => norm.landmarks[name])
  samples = names.map(_ => rng.below(recording.channels[0].size)).sorted()
  var landmarks =
    List.filled_by(names.size, at => Landmark { name: names[at], sample: samples[at] })
  landmarks.retain(_ => rng.chance(0.5))
  rng.shuffle(edit landmarks)
  Recording { ..recording, landmarks }
}

// Averages the recordings. It then judges a few more, and adds them and their reports to the lists.
pub fn average_and_judge(
  edit rng: random.Rng,
  edit recordings: List<Recording>,
  options: Options,
) -> Shape {
  var shape = average(recordings, options)
  for _ in 0..3 {
    recording = stranger(edit rng, shape.norm)
    shape.reports.push(shape.norm.judge(recording))
    recordings.push(recording)
  }

  shape
}

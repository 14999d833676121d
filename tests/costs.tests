// The costs, and the rounds that lower them.

import random
import typicalshape { Options, Recording, Shape, average }
import ./generators { random_input, stranger }
import ./helpers { bump, difference, highest, is_close, lowest, single }

test "the rounds stop at max_rounds" {
  max_rounds = each(0, 1)
  recordings = List.filled_by(6, at => single("{at}", bump(50 + 7 * at, 0.3 + 0.05 * F64(at))))
  shape = average(recordings, Options { max_rounds, votes: :per_sample, min_gain: 0.0 })
  expect shape.costs.size == max_rounds + 1 and shape.ending == :out_of_rounds
}

// With a vote for each sample and no peak to look after, the mean can only lower the cost.
test "a round that lowers the cost isn't rejected" {
  var rng = random.new(each(1, 2, 3))
  recordings = List.filled_by(8, at => {
    single("{at}", bump(150, 0.3 + 0.4 * rng.float()).map(value => value + 0.1 * rng.normal()))
  })

  shape = average(recordings, Options { votes: :per_sample })
  expect shape.ending == :settled and shape.costs.size > 5
}

test "a rejected round leaves no trace in the result" {
  var rng = random.new(1), rejections = 0
  for _ in 0..100 {
    (recordings, options) = random_input(edit rng)
    shape = average(recordings, options)
    if shape.ending != :round_rejected { continue }

    rejections += 1
    stopped = average(recordings, Options { ..options, max_rounds: shape.costs.size - 1 })
    expect stopped == Shape { ..shape, ending: :out_of_rounds }
  }

  expect rejections > 0
}

// A recording as it's to be aligned, straight from the rule for evening out.
fn as_aligned(recording: Recording, averaged: [Recording], options: Options) -> Recording {
  channels = List.filled_by(recording.channels.size, channel => {
    samples = recording.channels[channel]
    counted = averaged.map(it => it.channels[channel]).filter(it => not is_flat(it))
    if not options.channels[channel].even_out or is_flat(samples) or counted.is_empty() {
      return samples
    }

    low = counted.sum(it => lowest(it)) / F64(counted.size)
    high = counted.sum(it => highest(it)) / F64(counted.size)
    factor = (high - low) / (highest(samples) - lowest(samples))
    samples.map(value => low + factor * (value - lowest(samples)))
  })

  Recording { ..recording, channels }
}

fn is_flat(samples: [F64]) -> Bool { samples.all(value => value == samples[0]) }

test "the costs never rise, and end at the cost of what's returned" (seed: u32) {
  var rng = random.new(seed)
  (recordings, options) = random_input(edit rng)
  shape = average(recordings, options)
  var total = 0.0, rounding = 0.0
  for at, recording in recordings.map(it => as_aligned(it, recordings, options)) {
    for pair in shape.reports[at].alignment {
      for channel, settings in options.channels {
        total += settings.weight * difference(recording, shape, channel, pair).powi(2)

        // Evening rounds, so a cost of 0 may be worked out here as a trace above it.
        if settings.even_out {
          rounding += (1e-12 * shape.curve[channel][pair.step]).powi(2)
        }
      }
    }
  }

  last = shape.costs[shape.costs.size - 1]
  expect shape.costs.reversed().is_sorted()
  expect is_close(last, total) or (last - total).abs() <= rounding
  expect shape.costs.size <= options.max_rounds + 1
}

test "a judged recording's cost, duration and sizes go by those that were averaged" (seed: u32) {
  var rng = random.new(seed)
  (recordings, options) = random_input(edit rng)
  shape = average(recordings, options)
  recording = stranger(edit rng, shape.norm)
  report = shape.norm.judge(recording)

  aligned = as_aligned(recording, recordings, options)
  var total = 0.0, rounding = 0.0
  for channel, settings in options.channels {
    for pair in report.alignment {
      total += settings.weight * difference(aligned, shape, channel, pair).powi(2)
      if settings.even_out {
        rounding += (1e-12 * shape.curve[channel][pair.step]).powi(2)
      }
    }
  }

  expect is_close(report.cost, total) or (report.cost - total).abs() <= rounding

  durations = recordings.map(it => F64(it.channels[0].size - 1)).sorted()
  median = (durations[(durations.size - 1) / 2] + durations[durations.size / 2]) / 2.0
  expect report.relative_duration == F64(recording.channels[0].size - 1) / median

  for channel, samples in recording.channels {
    range = highest(samples) - lowest(samples)
    ranges = recordings.map(it => highest(it.channels[channel]) - lowest(it.channels[channel]))
    mean = ranges.sum() / F64(ranges.size)
    expected = if mean > 0.0 { min(range / mean, 1e90) } else if range > 0.0 { 1e90 } else { 1.0 }
    expect is_close(report.relative_sizes[channel], expected)
  }
}

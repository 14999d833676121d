// Checks whole results for odd inputs, working each rule out afresh from what the caller can see.

import random
import typicalshape {
  ChannelOptions, Direction, Flaw, Landmark, Norm, Options, Pair, Problem, Recording, Report, Shape,
  Side, average,
}
import ./generators { random_steps }
import ./helpers { are_near, highest, is_finite, lowest, single }

// Has flat stretches, ties, noise, and landmarks that are missing, shared or at an end.
fn random_recording(edit rng: random.Rng, name: Str, channel_count: Size, scale: F64) -> Recording {
  longest = rng.choice([1, 4, 25]) else 1
  length = 2 + rng.below(longest)
  noise = F64(rng.below(2))
  channels = List.filled_by(channel_count, _ => {
    List.filled_by(length, _ => scale * (F64(rng.below(3)) + noise * rng.float()))
  })

  samples = List.filled_by(5, _ => rng.below(length)).sorted()
  var landmarks = List.filled_by(5, at => Landmark { name: "mark {at}", sample: samples[at] })
  share_marked = rng.float()
  landmarks.retain(_ => rng.chance(share_marked))
  rng.shuffle(edit landmarks)
  Recording { name, channels, landmarks }
}

fn random_case(edit rng: random.Rng) -> (List<Recording>, Options) {
  channel_count = 1 + rng.below(3)
  scale = [1.0, 1.0, -1e-30, 1e89][rng.below(4)]
  count = 1 + rng.below(10)
  share_evened = [0.0, 0.0, 0.5, 1.0][rng.below(4)]
  recordings = List.filled_by(count, at => random_recording(edit rng, "{at}", channel_count, scale))
  options = Options {
    steps: random_steps(edit rng, 2, 30),
    channels: List.filled_by(channel_count, _ => ChannelOptions {
      weight: F64(rng.below(3)),
      min_tolerance: if rng.chance(0.5) {
        typicalshape.Amount(scale.abs() * rng.float())
      } else {
        none
      },
      even_out: rng.chance(share_evened),
    }),
    max_shift: if rng.chance(0.3) { Size(rng.below(4)) } else { none },
    votes: if rng.chance(0.5) { :per_recording } else { :per_sample },
    max_rounds: rng.below(8),
    band_width: 2.0 * rng.float(),
    timing_tolerance: [0.05, 0.0, 0.2][rng.below(3)],
  }

  (recordings, options)
}

// A recording that the norm has to accept. Its scale may be far from that of the others.
fn stranger(edit rng: random.Rng, norm: Norm) -> Recording {
  scale = [1.0, 1.0, -1e-30, 1e89][rng.below(4)]
  recording = random_recording(edit rng, "0", norm.curve.size, scale)
  names = norm.landmarks.keys().sorted_by(name => norm.landmarks[name])
  samples = names.map(_ => rng.below(recording.channels[0].size)).sorted()
  var landmarks =
    List.filled_by(names.size, at => Landmark { name: names[at], sample: samples[at] })
  landmarks.retain(_ => rng.chance(0.5))
  rng.shuffle(edit landmarks)
  Recording { ..recording, landmarks }
}

// Averages the recordings. It then judges a few more, and adds them and their reports to the lists.
fn average_and_judge(
  edit rng: random.Rng,
  edit recordings: List<Recording>,
  options: Options,
) -> Shape {
  var shape = average(recordings, options)
  for _ in 0..3 {
    recording = stranger(edit rng, shape.norm)
    shape.reports.push(shape.norm.judge(recording))
    recordings.push(recording)
  }

  shape
}

fn is_close(a: F64, b: F64) -> Bool { (a - b).abs() <= 1e-9 * a.abs() }

fn difference(recording: Recording, shape: Shape, channel: Int, pair: Pair) -> F64 {
  recording.channels[channel][pair.sample] - shape.curve[channel][pair.step]
}

// A recording as it's to be aligned, straight from the rule for evening out.
fn as_aligned(recording: Recording, averaged: [Recording], options: Options) -> Recording {
  channels = List.filled_by(recording.channels.size, channel => {
    samples = recording.channels[channel]
    counted = averaged.map(it => it.channels[channel]).filter(it => not is_flat(it))
    if not options.channels[channel].even_out or is_flat(samples) or counted.is_empty() {
      return samples
    }

    low = counted.sum(it => lowest(it)) / F64(counted.size)
    high = counted.sum(it => highest(it)) / F64(counted.size)
    factor = (high - low) / (highest(samples) - lowest(samples))
    samples.map(value => low + factor * (value - lowest(samples)))
  })

  Recording { ..recording, channels }
}

fn is_flat(samples: [F64]) -> Bool { samples.all(value => value == samples[0]) }

test "every alignment runs forward, covers everything and joins its landmarks" (seed: u32) {
  var rng = random.new(seed)
  var (recordings, options) = random_case(edit rng)
  shape = average_and_judge(edit rng, edit recordings, options)
  for at, recording in recordings {
    pairs = shape.reports[at].alignment
    var samples = pairs.map(pair => pair.sample), steps = pairs.map(pair => pair.step)
    samples.dedup()
    steps.dedup()
    expect samples == List.filled_by(recording.channels[0].size, sample => Size(sample))
    expect steps == List.filled_by(shape.curve[0].size, step => Size(step))
    expect recording.landmarks.all(landmark => {
      pairs.has(Pair { sample: landmark.sample, step: shape.landmarks[landmark.name] })
    })
  }

  expect shape.landmarks.values().is_sorted()
}

test "no sample is moved more than max_shift from even pacing between its landmarks" (seed: u32) {
  var rng = random.new(seed)
  var (recordings, options) = random_case(edit rng)
  shift = rng.below(4)
  shape = average_and_judge(edit rng, edit recordings, Options { ..options, max_shift: shift })
  for at, recording in recordings {
    var stops = recording.landmarks.map(it => (it.sample, Int(shape.landmarks[it.name])))
    stops += [(0, 0), (recording.channels[0].size - 1, shape.times.size - 1)]
    stops.sort()
    for Pair { sample, step } in shape.reports[at].alignment {
      next = stops.partition_point(stop => stop < (sample, step))
      if stops[next] == (sample, step) { continue }

      // Even pacing may fall between whole samples and steps, so the nearest are always allowed.
      (from, to) = (stops[next - 1], stops[next])
      (samples, steps) = (to.0 - from.0, to.1 - from.1)
      drift = ((step - from.1) * samples - (sample - from.0) * steps).abs()
      expect drift <= shift * samples or 2 * drift <= max(samples, steps)
    }
  }
}

test "the costs never rise, and end at the cost of what's returned" (seed: u32) {
  var rng = random.new(seed)
  (recordings, options) = random_case(edit rng)
  shape = average(recordings, options)
  var total = 0.0, rounding = 0.0
  for at, recording in recordings.map(it => as_aligned(it, recordings, options)) {
    for pair in shape.reports[at].alignment {
      for channel, settings in options.channels {
        total += settings.weight * difference(recording, shape, channel, pair).powi(2)

        // Evening rounds, so a cost of 0 may be worked out here as a trace above it.
        if settings.even_out {
          rounding += (1e-12 * shape.curve[channel][pair.step]).powi(2)
        }
      }
    }
  }

  last = shape.costs[shape.costs.size - 1]
  expect shape.costs.reversed().is_sorted()
  expect is_close(last, total) or (last - total).abs() <= rounding
  expect shape.costs.size <= options.max_rounds + 1
}

test "a rejected round leaves no trace in the result" {
  var rng = random.new(1), rejections = 0
  for _ in 0..100 {
    (recordings, options) = random_case(edit rng)
    shape = average(recordings, options)
    if shape.ending != :round_rejected { continue }

    rejections += 1
    stopped = average(recordings, Options { ..options, max_rounds: shape.costs.size - 1 })
    expect stopped == Shape { ..shape, ending: :out_of_rounds }
  }

  expect rejections > 0
}

test "the spread is the root mean square of the votes at each step" (seed: u32) {
  var rng = random.new(seed)
  (recordings, options) = random_case(edit rng)
  shape = average(recordings, options)
  for channel, spreads in shape.band.spread {
    for step, spread in spreads {
      var votes = List<F64>()
      for at, recording in recordings {
        pairs = shape.reports[at].alignment.filter(pair => pair.step == step)
        squares = pairs.map(pair => difference(recording, shape, channel, pair).powi(2))
        match options.votes {
          :per_sample => votes.extend(squares)
          :per_recording => votes.push(squares.sum() / F64(squares.size))
        }
      }

      expect is_close(spread, (votes.sum() / F64(votes.size)).sqrt())
    }
  }
}

test "the band reaches some spreads to each side, and at least its channel's tolerance" (
  seed: u32,
) {
  var rng = random.new(seed)
  (recordings, options) = random_case(edit rng)
  Shape { curve, band, .. } = average(recordings, options)
  for channel, values in curve {
    in_order = values.sorted()
    least = options.channels[channel].min_tolerance
      else (0.05 * (in_order[values.size - 1] - in_order[0]))
    for step, value in values {
      reach = max(options.band_width * band.spread[channel][step], least)
      expect band.low[channel][step] == value - reach and band.high[channel][step] == value + reach
    }
  }
}

test "a sample is in an excursion just when it's outside the band" (seed: u32) {
  var rng = random.new(seed)
  var (recordings, options) = random_case(edit rng)
  shape = average_and_judge(edit rng, edit recordings, options)
  for at, report in shape.reports {
    expect report.excursions.map(it => (it.channel, it.from.sample, it.from.step)).is_sorted()
    for channel, samples in recordings[at].channels {
      for side in Side.all {
        // How far each sample gets past this edge, at the worst of its steps.
        var past = List.filled(samples.size, 0.0)
        for Pair { sample, step } in report.alignment {
          over = samples[sample] - shape.band.high[channel][step]
          under = shape.band.low[channel][step] - samples[sample]
          past[sample] = max(past[sample], if side == :above { over } else { under })
        }

        runs =
          List.filled_by(past.size, sample => sample).split_where(sample => past[sample] == 0.0)
        expected = runs.filter(run => not run.is_empty()).map(run => {
          (run[0], run[run.size - 1], highest(run.map(sample => past[sample])))
        })

        found = report.excursions.filter(it => it.channel == channel and it.side == side)
        expect found.map(it => (Int(it.from.sample), Int(it.to.sample), it.excess)) == expected
        expect found.all(it => report.alignment.has(it.from) and report.alignment.has(it.to))
      }
    }
  }
}

test "a score is the root mean square of the distances, in which each step counts once" (
  seed: u32,
) {
  var rng = random.new(seed)
  var (recordings, options) = random_case(edit rng)
  shape = average_and_judge(edit rng, edit recordings, options)
  for at, report in shape.reports {
    expect report.scores.size == shape.curve.size and report.score == highest(report.scores)
    for channel, values in shape.curve {
      by_step = List.filled_by(values.size, step => {
        squares = report.alignment.filter(pair => pair.step == step).map(pair => {
          off = difference(recordings[at], shape, channel, pair)
          edges = if off < 0.0 { shape.band.low } else { shape.band.high }
          reach = edges[channel][step] - values[step]
          if off == 0.0 {
            0.0
          } else if reach == 0.0 {
            1e180
          } else {
            min(off / reach, 1e90).powi(2)
          }
        })

        squares.sum() / F64(squares.size)
      })

      expect is_close(report.scores[channel], (by_step.sum() / F64(values.size)).sqrt())
    }
  }
}

test "time runs forward, and a step is in a slip just when it's off time" (seed: u32) {
  var rng = random.new(seed)
  var (recordings, options) = random_case(edit rng)
  shape = average_and_judge(edit rng, edit recordings, options)
  expect shape.times.is_sorted() and shape.times.first() == 0.0 and shape.times.last() == 1.0
  for report in shape.reports {
    for step, offset in report.offsets {
      found = report.slips.filter(slip => slip.from.step <= step <= slip.to.step)
      expected: List<Direction> = if offset > options.timing_tolerance {
        [:late]
      } else if offset < -options.timing_tolerance {
        [:early]
      } else {
        []
      }

      expect found.map(slip => slip.direction) == expected
      expect found.all(slip => offset.abs() <= slip.amount <= 1.0)
    }
  }
}

test "a relative size is the recording's range over the mean range" (seed: u32) {
  var rng = random.new(seed)
  (recordings, options) = random_case(edit rng)
  ranges = recordings.map(it => it.channels.map(samples => highest(samples) - lowest(samples)))
  for at, report in average(recordings, options).reports {
    expected = List.filled_by(ranges[at].size, channel => {
      mean = ranges.sum(row => row[channel]) / F64(ranges.size)
      if mean == 0.0 { 1.0 } else { ranges[at][channel] / mean }
    })

    expect are_near(report.relative_sizes, expected)
  }
}

test "judging a recording that was averaged gives just the report that it had" (seed: u32) {
  var rng = random.new(seed)
  (recordings, options) = random_case(edit rng)
  shape = average(recordings, options)
  expect recordings.map(recording => shape.norm.judge(recording)) == shape.reports
}

test "saving and loading changes no report" (seed: u32) {
  var rng = random.new(seed)
  var (recordings, options) = random_case(edit rng)
  shape = average_and_judge(edit rng, edit recordings, options)
  loaded = Norm.load(shape.norm.text())
  expect loaded == shape.norm and loaded.text() == shape.norm.text()
  expect recordings.map(recording => loaded.judge(recording)) == shape.reports
}

// Changes a number, or drops or repeats what's between two commas. Every part is as likely to be
// hit.
fn damaged(edit rng: random.Rng, text: Str) -> Text {
  var parts = text.split(':').map(part => copy part)
  edit part = parts[rng.below(parts.size)]
  var items = part.split(',').map(item => copy item)
  at = rng.below(items.size)
  number = items[at].trim_chars(ascii_set("[]}"))
  if number.to_float() is not none and rng.chance(0.8) {
    others = [
      "0",
      "-0.0",
      "1",
      "-1",
      "2",
      "7",
      "5e-324",
      "2e90",
      "-2e90",
      "1.7e308",
      "-1.7e308",
      "{1 << 56}",
    ]
    items[at] = items[at].replace(number, others[rng.below(others.size)])
  } else if rng.chance(0.5) {
    _ = items.remove(at)
  } else {
    items.insert(at, items[at])
  }

  part = items.join(",")
  parts.join(":")
}

test "a damaged norm is refused, or else judges with finite results" {
  var rng = random.new(1), loaded = 0
  for _ in 0..100 {
    (recordings, options) = random_case(edit rng)
    text = average(recordings, options).norm.text()
    for _ in 0..40 {
      norm = Norm.load(damaged(edit rng, text)) catch _ { continue }
      loaded += 1
      expect is_finite(norm.judge(stranger(edit rng, norm)))
    }
  }

  expect loaded > 200
}

test "a judged recording's cost, duration and sizes go by those that were averaged" (seed: u32) {
  var rng = random.new(seed)
  (recordings, options) = random_case(edit rng)
  shape = average(recordings, options)
  recording = stranger(edit rng, shape.norm)
  report = shape.norm.judge(recording)

  aligned = as_aligned(recording, recordings, options)
  var total = 0.0, rounding = 0.0
  for channel, settings in options.channels {
    for pair in report.alignment {
      total += settings.weight * difference(aligned, shape, channel, pair).powi(2)
      if settings.even_out {
        rounding += (1e-12 * shape.curve[channel][pair.step]).powi(2)
      }
    }
  }

  expect is_close(report.cost, total) or (report.cost - total).abs() <= rounding

  durations = recordings.map(it => F64(it.channels[0].size - 1)).sorted()
  median = (durations[(durations.size - 1) / 2] + durations[durations.size / 2]) / 2.0
  expect report.relative_duration == F64(recording.channels[0].size - 1) / median

  for channel, samples in recording.channels {
    range = highest(samples) - lowest(samples)
    ranges = recordings.map(it => highest(it.channels[channel]) - lowest(it.channels[channel]))
    mean = ranges.sum() / F64(ranges.size)
    expected = if mean > 0.0 { min(range / mean, 1e90) } else if range > 0.0 { 1e90 } else { 1.0 }
    expect is_close(report.relative_sizes[channel], expected)
  }
}

test "a recording is refused just when a landmark is unknown, or two are reversed" (seed: u32) {
  var rng = random.new(seed)
  (recordings, options) = random_case(edit rng)
  norm = average(recordings, options).norm
  var recording = random_recording(edit rng, "new", norm.curve.size, 1.0)
  for edit landmark in recording.landmarks {
    landmark.sample = rng.below(recording.channels[0].size)
  }

  var faults = List<Problem>()
  for a in recording.landmarks {
    step = norm.landmarks.get(a.name) else {
      faults.push(:bad_recording("new", :unknown_landmark(a.name)))
      continue
    }

    for b in recording.landmarks {
      if a.sample < b.sample and norm.landmarks.get(b.name) is some(other) and other < step {
        faults.push(:bad_recording("new", :reversed_landmarks(a.name, b.name)))
      }
    }
  }

  _ = norm.judge(recording) catch problem {
    expect faults.has(problem)
    return
  }

  expect faults.is_empty()
}

test "copies of any recording average to it, and none of them is reported" (seed: u32) {
  var rng = random.new(seed)
  original = random_recording(edit rng, "", 2, 0.1)
  shape = average(List.filled_by(1 + rng.below(4), at => Recording { ..original, name: "{at}" }))
  expect shape.curve == original.channels
  expect original.landmarks.all(landmark => shape.landmarks[landmark.name] == landmark.sample)
  expect shape.reports.all(report => report.slips.is_empty() and report.excursions.is_empty())
}

test "any floats are either refused or give finite results" (first: List<F64>, second: List<F64>) {
  is_usable = first.size >= 2 and second.size >= 2 and (first + second).all(x => -1e90 <= x <= 1e90)
  options = Options { channels: [ChannelOptions { even_out: each(false, true) }] }
  shape = average([single("a", first), single("b", second)], options) catch _ {
    expect not is_usable
    return
  }

  numbers = shape.curve[0] + shape.band.low[0] + shape.band.high[0] + shape.costs + shape.times
  expect is_usable and numbers.all(x => x.is_finite())
  expect shape.reports.all(
    report => (report.relative_sizes + report.offsets + report.scores).all(x => x.is_finite())
  )
}

test "any floats are either refused or judged with finite results" (
  first: List<F64>,
  second: List<F64>,
) {
  options = Options { channels: [ChannelOptions { even_out: each(false, true) }] }
  shape = average([single("a", first)], options) catch _ { return }
  expect Norm.load(shape.norm.text()) == shape.norm
  is_usable = second.size >= 2 and second.all(x => -1e90 <= x <= 1e90)
  report = shape.norm.judge(single("b", second)) catch _ {
    expect not is_usable
    return
  }

  expect is_usable and is_finite(report)
}

// Gives the recording one of the faults that are refused, or else reverses its landmarks.
fn spoil(edit rng: random.Rng, edit recording: Recording) {
  samples = rng.choice(recording.channels) else return
  match rng.below(10) {
    0 | 1 => recording.name = "{rng.below(2)}"
    2 => recording.channels.push(samples)
    3 => _ = recording.channels.pop()
    4 => recording.channels[0].push(0.0)
    5 => for edit channel in recording.channels { channel.truncate(1) }
    6 => for edit channel in recording.channels {
      channel.insert(rng.below(channel.size + 1), [0.0, F64.nan(), -1.1e90][rng.below(3)])
    }
    7 => recording.landmarks.push(Landmark {
      name: "far",
      sample: [-1, samples.size][rng.below(2)],
    })
    8 => recording.landmarks += List.filled(2, Landmark { name: "twice", sample: 0 })
    else => for edit landmark in recording.landmarks {
      landmark.sample = samples.size - 1 - landmark.sample
    }
  }
}

// Every flaw that the recording has by itself.
fn own_flaws(recording: Recording) -> List<Flaw> {
  first = recording.channels.first() else return [:no_channels]
  var flaws = List<Flaw>()
  for channel, samples in recording.channels {
    if samples.size != first.size { flaws.push(:uneven_channels) }
    if samples.size < 2 { flaws.push(:too_short) }
    for sample, value in samples {
      if not -1e90 <= value <= 1e90 { flaws.push(:bad_value(channel, sample)) }
    }
  }

  for Landmark { name, sample } in recording.landmarks {
    if not 0 <= sample < first.size { flaws.push(:landmark_outside(name)) }
    if recording.landmarks.count(it => it.name == name) > 1 { flaws.push(:repeated_landmark(name)) }
  }

  flaws
}

// For each recording, every reason to leave it out, straight from the rules for `skip_bad`.
fn reasons_against(recordings: [Recording], options: Options) -> List<List<Flaw>> {
  counts = recordings.filter(it => own_flaws(it).is_empty()).map(it => it.channels.size)
  var right = options.channels.size
  if right == 0 {
    for count in counts {
      if counts.count(it => it == count) > counts.count(it => it == right) { right = count }
    }
  }

  var reasons = List<List<Flaw>>()
  for at, recording in recordings {
    var flaws = own_flaws(recording)
    if recording.channels.size != right {
      flaws.push(:channels_unlike_kept(recording.channels.size, right))
    }

    for earlier in 0..at {
      if reasons[earlier].is_empty() and recordings[earlier].name == recording.name {
        flaws.push(:repeated_name)
      }
    }

    reasons.push(flaws)
  }

  reasons
}

test "with skip_bad on, the answer is that of the kept alone, and the others are listed" {
  var rng = random.new(1), with_a_list = 0, with_none_left = 0, conflicts = 0
  for _ in 0..400 {
    var (recordings, options) = random_case(edit rng)
    if rng.chance(0.7) { options.channels.clear() }
    share_spoiled = 0.8 * rng.float()
    for edit recording in recordings {
      while rng.chance(share_spoiled) { spoil(edit rng, edit recording) }
    }

    reasons = reasons_against(recordings, options)
    positions = List.filled_by(recordings.size, at => Size(at))
    kept = positions.filter(at => reasons[at].is_empty()).map(at => recordings[at])
    skipping = Options { ..options, skip_bad: true }
    alone = average(if kept.is_empty() { recordings } else { kept }, options) catch problem {
      if kept.is_empty() { with_none_left += 1 } else { conflicts += 1 }
      expect kept.is_empty() or problem is :conflicting_landmarks(_)
      expect (average(recordings, skipping).curve.is_empty()) catch other { other == problem }
      continue
    }

    shape = average(recordings, skipping)
    expect shape == Shape { ..alone, left_out: shape.left_out }
    expect average(kept, skipping) == alone and alone.left_out.is_empty()
    expect shape.left_out.map(it => it.position)
      == positions.filter(at => not reasons[at].is_empty())
    expect shape.left_out.all(it => {
      it.name == recordings[it.position].name and reasons[it.position].has(it.reason)
    })

    if not shape.left_out.is_empty() { with_a_list += 1 }
  }

  expect with_a_list > 150 and with_none_left > 10 and conflicts > 5
}

// Draws recordings whose timing is known, and checks what's reported against that.

import random
import typicalshape { Options, Recording, average }
import ./generators { filtered_noise, random_steps }
import ./helpers { bell, single }

// Two to eight noisy recordings of a movement. The first is behind by a delay at the middle.
fn noisy(edit rng: random.Rng, delay: F64, movement: fn(F64) -> F64) -> List<Recording> {
  kept = [0.0, 0.7, 0.9, 0.97][rng.below(4)]
  List.filled_by(2 + rng.below(7), number => {
    length = 80 + rng.below(41)
    var samples = filtered_noise(edit rng, length, kept).map(value => 0.01 * value)
    for at, edit sample in samples {
      time = F64(at) / F64(length - 1)
      sample += movement(if number == 0 { time - 4.0 * delay * time * (1.0 - time) } else { time })
    }

    single("{rng.below(100)} {number}", samples)
  })
}

// A slow drift can look like a feature by chance, so this counts the draws that go wrong.
test "whatever goes on in a rest, recordings that are on time seldom slip" {
  var rng = random.new(1), wrong = 0
  for _ in 0..100 {
    center = 0.15 + 0.2 * rng.float()
    var recordings = noisy(edit rng, 0.0, time => bell(time, center, 0.04))
    if recordings.size > 2 and rng.chance(0.3) {
      edit samples = recordings[0].channels[0]
      samples[samples.size - 2 - rng.below(30)] += 0.8
    }

    reports = average(recordings, Options { steps: random_steps(edit rng, 100, 150) }).reports
    if reports[1..].any(report => not report.slips.is_empty()) { wrong += 1 }
  }

  expect wrong <= 5
}

test "a judged recording that's on time seldom slips in a rest, and a late one shows" {
  var rng = random.new(1), wrong = 0
  for _ in 0..100 {
    center = 0.15 + 0.2 * rng.float()
    recordings = noisy(edit rng, 0.15, time => bell(time, center, 0.04))
    if recordings.size < 4 { continue }

    norm = average(recordings[2..], Options { steps: random_steps(edit rng, 100, 150) }).norm
    expect norm.judge(recordings[0]).slips.any(slip => slip.direction == :late)
    if not norm.judge(recordings[1]).slips.is_empty() { wrong += 1 }
  }

  expect wrong <= 5
}

// A ripple can look like noise, in about 1 draw of 500 with two recordings.
test "a delay is seldom missed in small features that are well above the noise" {
  var rng = random.new(1), wrong = 0
  for _ in 0..100 {
    is_ripple = rng.chance(0.5)
    recordings = noisy(edit rng, 0.15, time => {
      small = if is_ripple {
        0.5 * (1800.0 * time).to_radians().sin()
      } else {
        bell(time, 0.5, 0.04)
      }

      bell(time, 0.08, 0.04) + 0.2 * small
    })

    reports = average(recordings, Options { steps: random_steps(edit rng, 100, 150) }).reports
    middle = reports[0].offsets.size / 2
    behind = reports[0].offsets[middle] - reports[1].offsets[middle]
    if not behind.is_near(0.15, 0.05) { wrong += 1 }
  }

  expect wrong <= 1
}

// A recording that jumps from one level to the next at these times.
fn stairs(edit rng: random.Rng, levels: [F64], jumps: [F64], noise_level: F64) -> List<F64> {
  length = 100 + rng.below(41)
  List.filled_by(length, at => {
    levels[jumps.count(jump => jump <= F64(at) / F64(length - 1))] + noise_level * rng.normal()
  })
}

test "each jump comes at its typical time, and every offset there is the true one" (seed: u32) {
  var rng = random.new(seed)
  count = 1 + rng.below(3)
  levels = List.filled_by(count + 1, at => F64(at % 2) + 0.3 * rng.float())
  jumps = List.filled_by(3 + 2 * rng.below(3), _ => {
    List.filled_by(count, at => (F64(at) + 0.25 + 0.5 * rng.float()) / F64(count))
  })

  noise_level = [0.0, 0.01][rng.below(2)]
  recordings = jumps.map(times => {
    single("{rng.below(100)} {times}", stairs(edit rng, levels, times, noise_level))
  })

  shape = average(recordings, Options { steps: [none, 60, 300][rng.below(3)] })
  var step = 0
  for at in 0..count {
    halfway = (levels[at] + levels[at + 1]) / 2.0
    while (shape.curve[0][step] > halfway) == (levels[at] > halfway) { step += 1 }

    // Time is known to a sample or two, and the curve has it to a step or two.
    typical = jumps.map(times => times[at]).sorted()[jumps.size / 2]
    expect shape.times[step].is_near(typical, 0.03)
    expect (F64(step) / F64(shape.times.size - 1)).is_near(typical, 0.05)
    for number, report in shape.reports {
      expect report.offsets[step].is_near(jumps[number][at] - typical, 0.03)
    }
  }
}

// Spoils drawn recordings, and compares `skip_bad` with a plain model of its rules.

import random
import typicalshape { Flaw, Landmark, Options, Recording, Shape, average }
import ./generators { random_input }

// Gives the recording one of the faults that are refused, or else reverses its landmarks.
fn spoil(edit rng: random.Rng, edit recording: Recording) {
  samples = rng.choice(recording.channels) else return
  match rng.below(10) {
    0 | 1 => recording.name = "{rng.below(2)}"
    2 => recording.channels.push(samples)
    3 => _ = recording.channels.pop()
    4 => recording.channels[0].push(0.0)
    5 => for edit channel in recording.channels { channel.truncate(1) }
    6 => for edit channel in recording.channels {
      channel.insert(rng.below(channel.size + 1), [0.0, F64.nan(), -1.1e90][rng.below(3)])
    }
    7 => recording.landmarks.push(Landmark {
      name: "far",
      sample: [-1, samples.size][rng.below(2)],
    })
    8 => recording.landmarks += List.filled(2, Landmark { name: "twice", sample: 0 })
    else => for edit landmark in recording.landmarks {
      landmark.sample = samples.size - 1 - landmark.sample
    }
  }
}

// Every flaw that the recording has by itself.
fn own_flaws(recording: Recording) -> List<Flaw> {
  first = recording.channels.first() else return [:no_channels]
  var flaws = List<Flaw>()
  for channel, samples in recording.channels {
    if samples.size != first.size { flaws.push(:uneven_channels) }
    if samples.size < 2 { flaws.push(:too_short) }
    for sample, value in samples {
      if not -1e90 <= value <= 1e90 { flaws.push(:bad_value(channel, sample)) }
    }
  }

  for Landmark { name, sample } in recording.landmarks {
    if not 0 <= sample < first.size { flaws.push(:landmark_outside(name)) }
    if recording.landmarks.count(it => it.name == name) > 1 { flaws.push(:repeated_landmark(name)) }
  }

  flaws
}

// For each recording, every reason to leave it out, straight from the rules for `skip_bad`.
fn reasons_against(recordings: [Recording], options: Options) -> List<List<Flaw>> {
  counts = recordings.filter(it => own_flaws(it).is_empty()).map(it => it.channels.size)
  var right = options.channels.size
  if right == 0 {
    for count in counts {
      if counts.count(it => it == count) > counts.count(it => it == right) { right = count }
    }
  }

  var reasons = List<List<Flaw>>()
  for at, recording in recordings {
    var flaws = own_flaws(recording)
    if recording.channels.size != right {
      flaws.push(:channels_unlike_kept(recording.channels.size, right))
    }

    for earlier in 0..at {
      if reasons[earlier].is_empty() and recordings[earlier].name == recording.name {
        flaws.push(:repeated_name)
      }
    }

    reasons.push(flaws)
  }

  reasons
}

test "with skip_bad on, the answer is that of the kept alone, and the others are listed" {
  var rng = random.new(1), with_a_list = 0, with_none_left = 0, conflicts = 0
  for _ in 0..400 {
    var (recordings, options) = random_input(edit rng)
    if rng.chance(0.7) { options.channels.clear() }
    share_spoiled = 0.8 * rng.float()
    for edit recording in recordings {
      while rng.chance(share_spoiled) { spoil(edit rng, edit recording) }
    }

    reasons = reasons_against(recordings, options)
    positions = List.filled_by(recordings.size, at => Size(at))
    kept = positions.filter(at => reasons[at].is_empty()).map(at => recordings[at])
    skipping = Options { ..options, skip_bad: true }
    alone = average(if kept.is_empty() { recordings } else { kept }, options) catch problem {
      if kept.is_empty() { with_none_left += 1 } else { conflicts += 1 }
      expect kept.is_empty() or problem is :conflicting_landmarks(_)
      expect (average(recordings, skipping).curve.is_empty()) catch other { other == problem }
      continue
    }

    shape = average(recordings, skipping)
    expect shape == Shape { ..alone, left_out: shape.left_out }
    expect average(kept, skipping) == alone and alone.left_out.is_empty()
    expect shape.left_out.map(it => it.position)
      == positions.filter(at => not reasons[at].is_empty())
    expect shape.left_out.all(it => {
      it.name == recordings[it.position].name and reasons[it.position].has(it.reason)
    })

    if not shape.left_out.is_empty() { with_a_list += 1 }
  }

  expect with_a_list > 150 and with_none_left > 10 and conflicts > 5
}

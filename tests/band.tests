import random
import typicalshape { ChannelOptions, Excursion, Options, Pair, Recording, Shape, Side, average }
import ./generators { average_and_judge, random_input }
import ./helpers { bump, difference, highest, is_close, single }

fn two_ramps() -> List<Recording> {
  [single("a", [0.0, 10.0, 20.0]), single("b", [0.0, 12.0, 20.0])]
}

test "the band is some spreads wide, but no thinner than 5% of the curve's range" {
  band = average(two_ramps(), Options { band_width: 3.0 }).band
  expect band.spread == [[0.0, 1.0, 0.0]]
  expect band.low == [[-1.0, 8.0, 19.0]] and band.high == [[1.0, 14.0, 21.0]]
}

test "a value on the band's edge is inside it, and one past the edge isn't" {
  channels: List<ChannelOptions> = [ChannelOptions { min_tolerance: 0.0 }]
  on_edge = average(two_ramps(), Options { channels, band_width: 1.0 })
  expect on_edge.reports.all(report => report.excursions.is_empty())

  past = average(two_ramps(), Options { channels, band_width: 0.75 })
  middle = Pair { sample: 1, step: 1 }
  below = Excursion { channel: 0, side: :below, from: middle, to: middle, excess: 0.25 }
  expect past.reports[0].excursions == [below]
  expect past.reports[1].excursions == [Excursion { ..below, side: :above }]
}

test "timing alone takes nobody out of the band" {
  recordings = List.filled_by(10, at => single("{at}", bump(100 + 10 * at, 0.3 + 0.04 * F64(at))))
  expect average(recordings).reports.all(report => report.excursions.is_empty())
}

test "a recording that's too high or too low is the only one reported, in the right channel" {
  (height, side) = each((1.5, Side.above), (0.5, Side.below))
  recordings = List.filled_by(8, at => {
    center = 0.4 + 0.03 * F64(at)
    second = bump(101, center, if at == 3 { height } else { 1.0 })
    Recording { name: "{at}", channels: [bump(101, center, 4.0), second] }
  })

  // A channel that has weight can pull the alignment aside, and take the other out of the band too.
  weight = each(0.0, 1.0)
  channels: List<ChannelOptions> = [ChannelOptions {}, ChannelOptions { weight }]
  for at, report in average(recordings, Options { channels }).reports {
    expect report.excursions.is_empty() == (at != 3)
    expect report.excursions.all(it => if it.channel == 1 { it.side == side } else { weight > 0.0 })
    if at == 3 {
      expect report.excursions.any(it => it.channel == 1 and it.from.sample <= 49 <= it.to.sample)
    }
  }
}

test "the spread is the root mean square of the votes at each step" (seed: u32) {
  var rng = random.new(seed)
  (recordings, options) = random_input(edit rng)
  shape = average(recordings, options)
  for channel, spreads in shape.band.spread {
    for step, spread in spreads {
      var votes = List<F64>()
      for at, recording in recordings {
        pairs = shape.reports[at].alignment.filter(pair => pair.step == step)
        squares = pairs.map(pair => difference(recording, shape, channel, pair).powi(2))
        match options.votes {
          :per_sample => votes.extend(squares)
          :per_recording => votes.push(squares.sum() / F64(squares.size))
        }
      }

      expect is_close(spread, (votes.sum() / F64(votes.size)).sqrt())
    }
  }
}

test "the band reaches some spreads to each side, and at least its channel's tolerance" (
  seed: u32,
) {
  var rng = random.new(seed)
  (recordings, options) = random_input(edit rng)
  Shape { curve, band, .. } = average(recordings, options)
  for channel, values in curve {
    in_order = values.sorted()
    least = options.channels[channel].min_tolerance
      else (0.05 * (in_order[values.size - 1] - in_order[0]))
    for step, value in values {
      reach = max(options.band_width * band.spread[channel][step], least)
      expect band.low[channel][step] == value - reach and band.high[channel][step] == value + reach
    }
  }
}

test "a sample is in an excursion just when it's outside the band" (seed: u32) {
  var rng = random.new(seed)
  var (recordings, options) = random_input(edit rng)
  shape = average_and_judge(edit rng, edit recordings, options)
  for at, report in shape.reports {
    expect report.excursions.map(it => (it.channel, it.from.sample, it.from.step)).is_sorted()
    for channel, samples in recordings[at].channels {
      for side in Side.all {
        // How far each sample gets past this edge, at the worst of its steps.
        var past = List.filled(samples.size, 0.0)
        for Pair { sample, step } in report.alignment {
          over = samples[sample] - shape.band.high[channel][step]
          under = shape.band.low[channel][step] - samples[sample]
          past[sample] = max(past[sample], if side == :above { over } else { under })
        }

        runs =
          List.filled_by(past.size, sample => sample).split_where(sample => past[sample] == 0.0)
        expected = runs.filter(run => not run.is_empty()).map(run => {
          (run[0], run[run.size - 1], highest(run.map(sample => past[sample])))
        })

        found = report.excursions.filter(it => it.channel == channel and it.side == side)
        expect found.map(it => (Int(it.from.sample), Int(it.to.sample), it.excess)) == expected
        expect found.all(it => report.alignment.has(it.from) and report.alignment.has(it.to))
      }
    }
  }
}

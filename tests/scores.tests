import random
import typicalshape { ChannelOptions, Options, Recording, average }
import ./generators { average_and_judge, random_input }
import ./helpers { are_near, difference, highest, is_close, single }

test "two recordings that are halfway to the band's edges have the same score" {
  recordings = [single("a", [0.0, 4.0, 8.0, 4.0, 0.0]), single("b", [0.0, 6.0, 12.0, 6.0, 0.0])]
  shape = average(recordings, Options { max_shift: 0 })
  expect shape.curve == [[0.0, 5.0, 10.0, 5.0, 0.0]]
  expect shape.band.low == [[-0.5, 3.0, 6.0, 3.0, -0.5]]
  expect shape.band.high == [[0.5, 7.0, 14.0, 7.0, 0.5]]
  expect are_near(shape.reports.map(report => report.score), [0.3873, 0.3873], 1e-4)
}

test "the overall score is the largest, even if its channel has no weight" {
  recordings = [
    Recording { name: "a", channels: [[0.0, 8.0], [1.0, 1.0]] },
    Recording { name: "b", channels: [[0.0, 8.0], [3.0, 3.0]] },
  ]

  channels: List<ChannelOptions> = [ChannelOptions {}, ChannelOptions { weight: 0.0 }]
  report = average(recordings, Options { channels, band_width: 1.0 }).reports[each(0, 1)]
  expect report.scores == [0.0, 1.0] and report.score == 1.0 and report.excursions.is_empty()
}

test "where the edge is on the curve, or nearly, a difference counts as 1e90" {
  recordings = [single("a", [0.0, -1.0, 0.0, 0.0]), single("b", [0.0, 1.0, 0.0, 0.0])]
  channels: List<ChannelOptions> = [ChannelOptions { min_tolerance: each(0.0, 1e-100, 1e-320) }]
  shape = average(recordings, Options { channels, band_width: 0.0, max_shift: 0 })
  expect are_near(shape.reports.map(report => report.score), [5e89, 5e89], 1e80)
}

test "a score is the root mean square of the distances, in which each step counts once" (
  seed: u32,
) {
  var rng = random.new(seed)
  var (recordings, options) = random_input(edit rng)
  shape = average_and_judge(edit rng, edit recordings, options)
  for at, report in shape.reports {
    expect report.scores.size == shape.curve.size and report.score == highest(report.scores)
    for channel, values in shape.curve {
      by_step = List.filled_by(values.size, step => {
        squares = report.alignment.filter(pair => pair.step == step).map(pair => {
          off = difference(recordings[at], shape, channel, pair)
          edges = if off < 0.0 { shape.band.low } else { shape.band.high }
          reach = edges[channel][step] - values[step]
          if off == 0.0 {
            0.0
          } else if reach == 0.0 {
            1e180
          } else {
            min(off / reach, 1e90).powi(2)
          }
        })

        squares.sum() / F64(squares.size)
      })

      expect is_close(report.scores[channel], (by_step.sum() / F64(values.size)).sqrt())
    }
  }
}

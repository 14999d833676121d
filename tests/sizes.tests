import random
import typicalshape { Recording, average }
import ./generators { random_input }
import ./helpers { are_near, highest, lowest, single }

fn sizes(recordings: [Recording]) -> List<List<F64>> {
  average(recordings).reports.map(report => report.relative_sizes)
}

test "one of three that's twice as high has no excursion, but its size shows" {
  recordings = [
    single("a", [0.0, 10.0, 0.0]),
    single("b", [0.0, 10.0, 0.0]),
    single("c", [0.0, 20.0, 0.0]),
  ]

  expect average(recordings).reports.all(report => report.excursions.is_empty())
  expect sizes(recordings) == [[0.75], [0.75], [1.5]]
}

test "a flat recording has a size of 0, unless all are flat in that channel" {
  expect sizes([
    Recording { name: "a", channels: [[-3.0, 5.0], [2.0, 2.0]] },
    Recording { name: "b", channels: [[7.0, 7.0], [4.0, 4.0]] },
  ]) == [[2.0, 1.0], [0.0, 1.0]]
}

test "sizes are right even if the mean range is too small for a float" {
  least = F64.from_bits(1)
  expect sizes([single("a", [0.0, least]), single("b", [0.0, 0.0])]) == [[2.0], [0.0]]
}

test "a relative size is the recording's range over the mean range" (seed: u32) {
  var rng = random.new(seed)
  (recordings, options) = random_input(edit rng)
  ranges = recordings.map(it => it.channels.map(samples => highest(samples) - lowest(samples)))
  for at, report in average(recordings, options).reports {
    expected = List.filled_by(ranges[at].size, channel => {
      mean = ranges.sum(row => row[channel]) / F64(ranges.size)
      if mean == 0.0 { 1.0 } else { ranges[at][channel] / mean }
    })

    expect are_near(report.relative_sizes, expected)
  }
}

import typicalshape { ChannelOptions, Landmark, Options, Recording, Shape, average }
import ./helpers { are_near, evening, single }

fn unnamed(samples: List<List<F64>>) -> List<Recording> {
  List.filled_by(samples.size, at => single("{at}", samples[at]))
}

fn Shape.costs_nothing(self) -> Bool { @costs[@costs.size - 1] <= 1e-20 }

fn Shape.sizes(self, channel: Int = 0) -> List<F64> {
  @reports.map(report => report.relative_sizes[channel])
}

// Rises for ten samples, and falls back.
fn stride(rise: F64) -> List<F64> { List.filled_by(21, at => rise * F64(min(at, 20 - at))) }

fn one_shallow_stride() -> List<Recording> { unnamed(List.filled(9, stride(6.0)) + [stride(4.0)]) }

test "evened out, a shallow stride is too low and not late" {
  shape = average(one_shallow_stride(), evening())
  expect are_near(shape.curve[0], stride(5.8)) and shape.costs_nothing()
  expect shape.reports.all(report => report.slips.is_empty())
  band = shape.band
  expect are_near([band.spread[0][10], band.low[0][10], band.high[0][10]], [6.0, 46.0, 70.0])
  expect are_near(shape.sizes(), List.filled(9, 60.0 / 58.0) + [40.0 / 58.0])

  expect shape.reports[..9].all(report => report.excursions.is_empty())
  excursions = shape.reports[9].excursions
  expect excursions.map(it => (it.side, it.from.sample, it.to.sample)) == [(:below, 2, 18)]
  expect excursions[0].excess.is_near(6.0, 1e-9)
}

test "as recorded, a shallow stride is late and then early" {
  slips = average(one_shallow_stride()).reports[9].slips
  expect slips.map(slip => slip.direction) == [:late, :early]
  expect are_near(slips.map(slip => slip.amount), [0.15, 0.15])
}

test "the curve is of the evened samples, and the spread is of the recorded ones" {
  recordings =
    unnamed([[10.0, 10.0, 8.0, 6.0, 8.0, 10.0, 10.0], [20.0, 20.0, 14.0, 8.0, 14.0, 20.0, 20.0]])

  shape = average(recordings, evening())
  expect are_near(shape.curve[0], [15.0, 15.0, 11.0, 7.0, 11.0, 15.0, 15.0])
  expect are_near(shape.band.spread[0], [5.0, 5.0, 3.0, 1.0, 3.0, 5.0, 5.0])
  expect shape.costs_nothing() and shape.reports.all(report => report.slips.is_empty())
  expect shape.sizes() == [0.5, 1.5]
  expect are_near(average(recordings).curve[0], [15.0, 12.0, 8.0, 7.0, 8.0, 12.0, 15.0])
}

test "real lateness still shows" {
  recordings = unnamed([
    [0.0, 0.0, 5.0, 10.0, 5.0, 0.0, 0.0, 0.0, 0.0],
    [0.0, 0.0, 10.0, 20.0, 10.0, 0.0, 0.0, 0.0, 0.0],
    [3.0, 3.0, 3.0, 3.0, 3.0, 18.0, 33.0, 18.0, 3.0],
  ])

  shape = average(recordings, evening())
  expect are_near(shape.curve[0], [1.0, 1.0, 11.0, 21.0, 11.0, 1.0, 1.0, 1.0, 1.0])
  expect shape.costs_nothing() and shape.reports.all(report => report.excursions.is_empty())
  expect shape.reports.map(report => report.slips.map(slip => slip.direction)) == [[], [], [:late]]
  expect shape.reports[2].slips[0].amount.is_near(0.375, 1e-9)
}

test "a flat recording is left as it is, and counts toward neither mean" {
  recordings =
    unnamed([[0.0, 5.0, 10.0, 5.0, 0.0], [0.0, 10.0, 20.0, 10.0, 0.0], [3.0, 3.0, 3.0, 3.0, 3.0]])

  shape = average(recordings, evening())
  expect are_near(shape.curve[0], [1.0, 6.0, 11.0, 6.0, 1.0])
  expect are_near(shape.reports.map(report => report.cost), [22.5, 22.5, 90.0])
  expect shape.sizes() == [1.0, 2.0, 0.0]
}

test "a channel with the setting off is used as recorded" {
  recordings = [
    Recording { name: "a", channels: [[0.0, 5.0, 10.0, 5.0, 0.0], [1.0, 1.0, 1.0, 2.0, 2.0]] },
    Recording { name: "b", channels: [[0.0, 10.0, 20.0, 10.0, 0.0], [3.0, 3.0, 3.0, 4.0, 4.0]] },
  ]

  channels: List<ChannelOptions> = [ChannelOptions { even_out: true }, ChannelOptions {}]
  shape = average(recordings, Options { channels, max_shift: 0 })
  expect shape.curve == [[0.0, 7.5, 15.0, 7.5, 0.0], [2.0, 2.0, 2.0, 3.0, 3.0]]
  expect shape.reports.map(report => report.cost) == [5.0, 5.0]
  expect are_near(shape.sizes(0), [2.0 / 3.0, 4.0 / 3.0]) and shape.sizes(1) == [1.0, 1.0]
}

test "a tiny range can be stretched to a huge one" {
  shape = average(unnamed([[0.0, 1e-300, 0.0], [0.0, 1e90, 0.0]]), evening())
  expect shape.curve == [[0.0, 5e89, 0.0]] and shape.band.spread[0][1].is_near(5e89, 1e80)
  expect shape.sizes() == [0.0, 2.0]
}

test "the largest values are accepted, though their mean may round to more" {
  recordings = unnamed(List.filled(each(1..30), [-1e90, 1e90, -1e90]))
  expect are_near(average(recordings, evening()).curve[0], [-1e90, 1e90, -1e90], 1e80)
}

test "a recording that's flat but for its last digit is stretched, and keeps its own timing" {
  nearly_one = 1.0 + F64.epsilon()
  recordings = unnamed([[0.0, 8.0, 0.0, 0.0, 0.0], [1.0, 1.0, 1.0, nearly_one, 1.0]])
  shape = average(recordings, evening())
  by_hand = unnamed([[0.5, 4.5, 0.5, 0.5, 0.5], [0.5, 0.5, 0.5, 4.5, 0.5]])
  expect are_near(shape.curve[0], average(by_hand).curve[0])
  expect shape.reports.map(report => report.slips.map(slip => slip.direction))
    == [[:early], [:late]]
}

test "if all are flat, there's nothing to even out" {
  shape = average(unnamed([[2.0, 2.0, 2.0], [4.0, 4.0, 4.0]]), evening())
  expect shape.curve == [[3.0, 3.0, 3.0]] and shape.band.spread == [[1.0, 1.0, 1.0]]
  expect shape.sizes() == [1.0, 1.0]
}

test "flat recordings at different levels have no slips in any number of steps" {
  length = each(7, 12, 20)
  recordings = unnamed([0.1, 17.3, -22.9].map(level => List.filled(length, level)))
  shape = average(recordings, Options { ..evening(), steps: typicalshape.Steps(each(2..12)) })
  expect shape.reports.all(report => report.slips.is_empty())
}

test "nor have those that evening makes flat, when their mean lowest and highest round alike" {
  (length, last_digit) = (each(7, 12, 20), F64.epsilon())
  barely =
    [1.0, 1.0 + 3.0 * last_digit].map(low => List.filled(length - 1, low) + [low + last_digit])
  recordings = unnamed(barely + [List.filled(length, 17.3), List.filled(length, -22.9)])
  shape = average(recordings, Options { ..evening(), steps: typicalshape.Steps(each(2..12)) })
  expect shape.reports.all(report => report.offsets.all(offset => offset == 0.0))
}

test "beside a flat channel, a late movement or a late landmark still shows" {
  (on_time, late) = ([0.0, 4.0, 0.0, 0.0, 0.0, 0.0], [0.0, 0.0, 0.0, 0.0, 4.0, 0.0])
  is_marked = each(false, true)
  recordings = List.filled_by(3, at => {
    level = List.filled(6, 0.1 * F64(at))
    top = Landmark { name: "top", sample: if at == 2 { 4 } else { 1 } }
    Recording {
      name: "{at}",
      channels: [level, if is_marked { level } else if at == 2 { late } else { on_time }],
      landmarks: if is_marked { [top] } else { [] },
    }
  })

  reports = average(recordings, evening(2)).reports
  expect reports.map(report => report.slips.map(slip => slip.direction)) == [[], [], [:late]]
}

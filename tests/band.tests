import typicalshape { ChannelOptions, Excursion, Options, Pair, Recording, average }
import ./helpers { bump, single }

fn two_ramps() -> List<Recording> {
  [single("a", [0.0, 10.0, 20.0]), single("b", [0.0, 12.0, 20.0])]
}

test "the band is some spreads wide, but no thinner than 5% of the curve's range" {
  band = average(two_ramps(), Options { band_width: 3.0 }).band
  expect band.spread == [[0.0, 1.0, 0.0]]
  expect band.low == [[-1.0, 8.0, 19.0]] and band.high == [[1.0, 14.0, 21.0]]
}

test "a value on the band's edge is inside it, and one past the edge isn't" {
  channels: List<ChannelOptions> = [ChannelOptions { min_tolerance: 0.0 }]
  on_edge = average(two_ramps(), Options { channels, band_width: 1.0 })
  expect on_edge.reports.all(report => report.excursions.is_empty())

  past = average(two_ramps(), Options { channels, band_width: 0.75 })
  middle = Pair { sample: 1, step: 1 }
  below = Excursion { channel: 0, side: :below, from: middle, to: middle, excess: 0.25 }
  expect past.reports[0].excursions == [below]
  expect past.reports[1].excursions == [Excursion { ..below, side: :above }]
}

test "timing alone takes nobody out of the band" {
  recordings = List.filled_by(10, at => single("{at}", bump(100 + 10 * at, 0.3 + 0.04 * F64(at))))
  expect average(recordings).reports.all(report => report.excursions.is_empty())
}

test "a recording that's too high or too low is the only one reported, in the right channel" {
  (height, side) = each((1.5, typicalshape.Side.above), (0.5, typicalshape.Side.below))
  recordings = List.filled_by(8, at => {
    center = 0.4 + 0.03 * F64(at)
    second = bump(101, center, if at == 3 { height } else { 1.0 })
    Recording { name: "{at}", channels: [bump(101, center, 4.0), second] }
  })

  // A channel that has weight can pull the alignment aside, and take the other out of the band too.
  weight = each(0.0, 1.0)
  channels: List<ChannelOptions> = [ChannelOptions {}, ChannelOptions { weight }]
  for at, report in average(recordings, Options { channels }).reports {
    expect report.excursions.is_empty() == (at != 3)
    expect report.excursions.all(it => if it.channel == 1 { it.side == side } else { weight > 0.0 })
    if at == 3 {
      expect report.excursions.any(it => it.channel == 1 and it.from.sample <= 49 <= it.to.sample)
    }
  }
}

// A program that uses the package. It averages ten made-up squats, of which one starts late and one
// goes too deep.

import random
import typicalshape { ChannelOptions, Landmark, Options, Recording, Shape, average }

const channel_names: List<Text> = ["knee", "hip"]

// The bend of the knee and the hip in degrees, with the lowest point marked.
fn squat(number: Int, edit rng: random.Rng) -> Recording {
  length = 90 + rng.below(50)
  bottom = if number == 4 { 0.68 } else { 0.42 + 0.07 * rng.float() }
  depth = if number == 9 { 1.3 } else { 1.0 }
  bend = List.filled_by(length, at => {
    (-((F64(at) / F64(length - 1) - bottom) / 0.12).powi(2)).exp()
  })

  knee = bend.map(share => 5.0 + 95.0 * depth * share + 0.5 * rng.normal())
  hip = bend.map(share => 10.0 + 70.0 * share * share + 0.5 * rng.normal())
  lowest = bend.find_max_by(share => share) else panic("a squat has samples")
  Recording {
    name: "squat {number}",
    channels: [knee, hip],
    landmarks: [Landmark { name: "bottom", sample: lowest }],
  }
}

fn sparkline(values: [F64], top: F64) -> Text {
  bars = "▁▂▃▄▅▆▇█".char_list()
  var line = ""
  for at in 0..values.size by 2 {
    line.push_char(bars[(8.0 * values[at] / top).to_int_clamped(0, 7)])
  }

  line
}

fn print_curve(shape: Shape) {
  bottom = shape.landmarks["bottom"]
  for channel, name in channel_names {
    value = shape.curve[channel][bottom].to_fixed(0)
    spread = shape.band.spread[channel][bottom].to_fixed(1)
    line = sparkline(shape.curve[channel], 105.0)
    Console.print("{name.pad_end(4)} {line} {value}° ± {spread}° at the bottom")
  }
}

fn print_deviations(shape: Shape) {
  for report in shape.reports {
    for slip in report.slips {
      amount = (100.0 * slip.amount).to_fixed(0)
      samples = "samples {slip.from.sample} to {slip.to.sample}"
      Console.print("{report.name}, {samples}: {slip.direction} by up to {amount}%")
    }

    for excursion in report.excursions {
      where_to = "{channel_names[excursion.channel]} {excursion.side} the band"
      samples = "samples {excursion.from.sample} to {excursion.to.sample}"
      Console.print("{report.name}, {samples}: {where_to} by up to {excursion.excess.to_fixed(1)}°")
    }
  }
}

fn main() {
  var rng = random.new(1)
  squats = List.filled_by(10, at => squat(at + 1, edit rng))

  // The hip sets the timing, so that a deep knee bend isn't mistaken for a long one. Differences
  // of less than 10 degrees aren't worth reporting.
  knee = ChannelOptions { weight: 0.0, min_tolerance: 10.0 }
  hip = ChannelOptions { min_tolerance: 10.0 }
  shape = average(squats, Options { channels: [knee, hip] })
  print_curve(shape)
  print_deviations(shape)
}

// A few odd recordings don't decide the curve's shape.

import random
import typicalshape { Landmark, average }
import ./helpers { highest, single }

fn wave(time: F64, center: F64, width: F64) -> F64 { (-((time - center) / width).powi(2)).exp() }

// A small wave, a spike, a dip and a broad wave, at a pace of its own and with a little noise.
fn heartbeat(edit rng: random.Rng, length: Size, scale: F64 = 1.0) -> List<F64> {
  delay = 0.6 * (rng.float() - 0.5)
  List.filled_by(length, at => {
    even = F64(at) / F64(length - 1)
    time = even - delay * even * (1.0 - even)
    waves = 0.2 * wave(time, 0.2, 0.04) + 0.4 * wave(time, 0.75, 0.06)
    scale * (waves + wave(time, 0.45, 0.02) - 0.3 * wave(time, 0.52, 0.02)) + 0.005 * rng.normal()
  })
}

// Whether it has all four features in order, each with at least half of its height.
fn is_heartbeat(curve: [F64]) -> Bool {
  spike = curve.find_max_by(value => value) else panic("a curve has steps")
  dip = spike + (curve[spike..].find_min_by(value => value) else panic("the spike is there"))
  curve[spike] > 0.5
    and curve[..max(spike - 6, 0)].any(value => value > 0.1)
    and curve[dip] < -0.15
    and highest(curve[dip..]) > 0.2
}

test "a landmark that only an upside-down recording has doesn't cost the curve a feature" {
  var rng = random.new(1)
  var recordings = List.filled_by(12, at => single("{at}", heartbeat(edit rng, 80)))
  recordings.push(single("leads swapped", heartbeat(edit rng, 80, -1.0)))
  expect is_heartbeat(average(recordings).curve[0])

  recordings[12].landmarks.push(Landmark { name: "fault", sample: 5 })
  expect is_heartbeat(average(recordings).curve[0])
}

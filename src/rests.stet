// Finds the steps at which timing can be read.
//
// Where the curve is at rest, an alignment follows nothing but noise. It wanders, and reading the
// time there would make most recordings look early or late.

import ./noise { Noise }
import ./series { Series }

// A move of the curve is put down to noise if it's within this many of its standard deviations.
const noise_in_deviations = 2.75

// Limits on that, as shares of the curve's range. A drift that's too small to see is still a rest,
// and large differences in height aren't noise.
const min_noise_share = 0.005
const max_noise_share = 0.1

// But if nothing stands out, the range is itself noise. So a spread is always noise up to this many
// times the roughness, which understates a noise that's been filtered.
const max_spread_in_roughness = 2.0

// A flicker is put down to noise within this many digits. Exactly one would leave no room for
// rounding, or for the digits that evening has stretched.
const noise_in_digits = 1.15

// Returns the steps that the curve clearly moves to from the one before, in order.
pub fn moving_steps(curve: Series, noises: [Noise], weights: [F64]) -> List<Size> {
  // Each channel counts for as much as it does in the alignment.
  scales = weights.map(weight => weight.sqrt())
  var range = 0.0
  for channel, scale in scales { range = max(range, scale * curve.range(channel)) }

  var slack = min_noise_share * range, all_digits = 0.0
  for channel, scale in scales {
    digit = noises[channel].flicker?.size(scale, range) else 0.0
    slack = max(slack, max(spread_slack(noises[channel], scale, range), noise_in_digits * digit))
    all_digits += digit
  }

  pulls = pulls_on_leash(curve, scales, slack)

  // A move leaves the leash taut, so each channel's next flicker may still tug by a whole digit.
  real_move = slack + max(slack, all_digits)

  // Noise still gives a small tug now and then. So the pulls are gathered until they add up to a
  // real move, from one end of the slack to the other, and only the strongest of them is kept.
  var steps = List<Size>(), gathered = 0.0, strongest = 0
  for step, pull in pulls {
    if gathered == 0.0 or pull > pulls[strongest] { strongest = step }
    gathered += pull
    if gathered > real_move {
      steps.push(strongest)
      gathered = 0.0
    }
  }

  steps
}

// How far the noise that shows in a channel's spread may move a curve that has this range.
fn spread_slack(channel: Noise, scale: F64, range: F64) -> F64 {
  reach = noise_in_deviations * scale
  most = max(max_noise_share * range, reach * max_spread_in_roughness * channel.roughness)
  min(reach * channel.spread, most)
}

// How far the curve drags a follower at each step, on a leash that's slack enough to absorb noise.
fn pulls_on_leash(curve: Series, scales: [F64], slack: F64) -> List<F64> {
  var pulls = List.filled(curve.length, 0.0)
  for channel, scale in scales {
    var follower = scale * curve.channels[channel][0]
    for step, value in curve.channels[channel] {
      dragged = follower.clamp(scale * value - slack, scale * value + slack)
      pulls[step] += (dragged - follower).abs()
      follower = dragged
    }
  }

  pulls
}

// Finds the steps at which timing can be read.
//
// Where the curve is at rest, an alignment follows nothing but noise. It wanders, and reading the
// time there would make most recordings look early or late.

import ./noise { Slack }
import ./series { Series }

// Returns the steps that the curve clearly moves to from the one before, in order.
pub fn moving_steps(curve: Series, slack: Slack) -> List<Size> {
  pulls = pulls_on_leash(curve, slack)

  // Noise still gives a small tug now and then. So the pulls are gathered until they add up to a
  // real move, and only the strongest of them is kept.
  var steps = List<Size>(), gathered = 0.0, strongest = 0
  for step, pull in pulls {
    if gathered == 0.0 or pull > pulls[strongest] { strongest = step }
    gathered += pull
    if gathered > slack.max_move() {
      steps.push(strongest)
      gathered = 0.0
    }
  }

  steps
}

// How far the curve drags a follower at each step, on a leash that's slack enough to absorb noise.
fn pulls_on_leash(curve: Series, slack: Slack) -> List<F64> {
  leash = slack.to_each_side
  var pulls = List.filled(curve.length, 0.0)
  for channel, scale in slack.scales {
    var follower = scale * curve.channels[channel][0]
    for step, value in curve.channels[channel] {
      dragged = follower.clamp(scale * value - leash, scale * value + leash)
      pulls[step] += (dragged - follower).abs()
      follower = dragged
    }
  }

  pulls
}

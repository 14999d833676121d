// Turns a norm into text, and back. The text is JSON, whose numbers read back exactly.

part of norm

const current_version = 1

// Rounding may put a median time this far before the last one.
const time_rounding = 1e-12

// Why a text isn't a norm.
pub type BadNorm =
  // It's cut short, or a part is missing, unknown or of the wrong form.
  | unreadable(reason: Text)
  | unknown_version(version: Int)
  // A part doesn't fit the others, or has a value that averaging never gives.
  | inconsistent(reason: Text)

BadNorm is Shown {
  fn text(self) -> Text {
    match self {
      :unreadable(reason) => "the text isn't a whole norm: {reason}"
      :unknown_version(version) => {
        "the norm is of version {version}, but only version {current_version} is known"
      }
      :inconsistent(reason) => "the norm isn't consistent: {reason}"
    }
  }
}

// What every version has.
data Header is Json { version: Int }

// The doubled optionals tell a null from a part that's missing.
data Saved {
  version: Int,
  curve: List<List<F64>>,
  band: Band,
  times: List<F64>,
  landmarks: Map<Text, Size>,
  weights: List<F64>,
  max_shift: Size??,
  timing_tolerance: F64,
  evenings: List<Evening>,
  pattern: Track??,
  moving_steps: List<Size>,
  median_duration: F64,
  ranges: Ranges,
}

Saved is Json { is_saved = true }

// With `read`, a caller's own JSON or bytes can hold a norm, or a shape.
pub Norm is Shown, FromText {
  fn text(self) -> Text {
    json.encode(Saved {
      version: current_version,
      curve: @curve,
      band: @band,
      times: @times,
      landmarks: @landmarks,
      weights: @warping.weights,
      max_shift: some(@warping.max_shift),
      timing_tolerance: @timing_tolerance,
      evenings: @evenings,
      pattern: some(@pattern),
      moving_steps: @moving_steps,
      median_duration: @median_duration,
      ranges: @ranges,
    })
  }

  fn read(text: Str) -> Norm? {
    some(Norm.load(text)) catch _ { none }
  }
}

// Reads what `norm.text()` returned.
pub fn Norm.load(text: Str) -> Norm fails BadNorm {
  // The version is read first, since another version may have other parts.
  Header { version } = json.decode<Header>(text) catch e { fail :unreadable("{e}") }
  if version != current_version { fail :unknown_version(version) }

  saved = json.decode_strict<Saved>(text, accepts_non_finite: false) catch e {
    fail :unreadable("{e}")
  }

  max_shift = saved.max_shift else fail :unreadable(`"max_shift" is missing`)
  pattern = saved.pattern else fail :unreadable(`"pattern" is missing`)
  if (saved.wrong_size() else saved.wrong_value()) is some(reason) { fail :inconsistent(reason) }

  Norm {
    curve: saved.curve,
    band: saved.band,
    times: saved.times,
    landmarks: saved.landmarks,
    warping: Warping { weights: saved.weights, max_shift },
    timing_tolerance: saved.timing_tolerance,
    evenings: saved.evenings,
    pattern,
    moving_steps: saved.moving_steps,
    median_duration: saved.median_duration,
    ranges: saved.ranges,
  }
}

// Finds a size or a position that would have judging look past the end of a list.
fn Saved.wrong_size(self) -> Text? {
  (channels, steps) = (@curve.size, @times.size)
  if channels == 0 or steps < 2 { return "it has no channels, or fewer than 2 steps" }
  if @curve.any(row => row.size != steps) { return "its curve and its times differ in length" }
  if not [@band.spread, @band.low, @band.high].all(rows => has_size(rows, channels, steps)) {
    return "its band and its curve differ in size"
  }

  if @weights.size != channels or @evenings.size != channels or @ranges.totals.size != channels {
    return "it doesn't have one weight, evening and range for each channel"
  }

  for name, step in @landmarks {
    if step >= steps { return "the landmark \"{name}\" is past its last step" }
  }

  if not @moving_steps.all(step => 0 < step < steps) { return "it has a move outside its steps" }
  if @pattern is some(some(Track { series, anchors })) {
    is_inside = anchors.all(pair => pair.sample < series.length and pair.step < steps)
    if series.channels.size != channels or not is_inside { return "its pattern doesn't fit it" }
  }

  none
}

fn has_size(rows: [List<F64>], channels: Size, steps: Size) -> Bool {
  rows.size == channels and rows.all(row => row.size == steps)
}

// Finds a value that would make a report untrue, or not finite. The sizes have to be right.
fn Saved.wrong_value(self) -> Text? {
  for channel, values in @curve {
    if not values.all(value => value.abs() <= max_mean) { return "its curve is out of range" }
    for step, value in values {
      if @band.spread[channel][step] < 0.0 { return "a spread is negative" }
      if not (@band.low[channel][step] <= value <= @band.high[channel][step]) {
        return "its curve is outside its band"
      }
    }

    total = @ranges.totals[channel]
    if total < 0.0 { return "a range is negative" }
    if @evenings[channel] is not :off and (@evenings[channel] is :all_flat) != (total == 0.0) {
      return "an evening and its range disagree on whether a channel was flat"
    }
  }

  if @times.first() != 0.0 or @times.last() != 1.0 { return "its times don't run from 0 to 1" }
  for step in 1..@times.size {
    if @times[step] < @times[step - 1] - time_rounding { return "its times go back" }
  }

  for at in 1..@moving_steps.size {
    if @moving_steps[at] <= @moving_steps[at - 1] { return "its moves are out of order" }
  }

  if (@weights + [@timing_tolerance]).any(amount => Amount.of(amount) is none) {
    return "an option is out of range"
  }

  if @ranges.count == 0 { return "it's of no recordings" }
  if @median_duration < 1.0 { return "its median duration is under one sample" }
  none
}

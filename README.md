# typicalshape

Averages recordings of different lengths and pacing into one typical curve, without smearing their
peaks. It aligns each recording with a working curve by time warping, updates the curve from the
aligned samples, and repeats. You get the curve, a tolerance band, and where each recording runs
early, late or outside the band. You can save that as a norm, and judge new recordings against it.

Add it to your project with `stet add DIR shapes/typicalshape`, where DIR is this folder.

```stet
import shapes/typicalshape { Landmark, Recording, average }

fn jump(name: Str, heights: List<F64>, top: Int) -> Recording {
  Recording { name, channels: [heights], landmarks: [Landmark { name: "top", sample: top }] }
}

fn main() {
  shape = average([
    jump("first", [0.0, 0.0, 4.0, 9.0, 4.0, 0.0, 0.0], 3),
    jump("second", [0.0, 0.0, 5.0, 10.0, 5.0, 0.0, 0.0], 3),
    jump("third", [0.0, 0.0, 0.0, 0.0, 0.0, 6.0, 11.0, 6.0, 0.0], 6),
  ])

  Console.print("{shape.curve[0]}")  // [0, 0, 5, 10, 5, 0, 0]
  for report in shape.reports {
    for slip in report.slips {
      // third is late by up to 0.29
      Console.print("{report.name} is {slip.direction} by up to {slip.amount.to_fixed(2)}")
    }
  }
}
```

demo/main.stet is a fuller program, with two channels and the band. Build it with
`stet build demo/main.stet -o tmp/demo`, and run `tmp/demo`.

## What goes in
A `Recording` has a unique name, one list of evenly spaced samples for each channel, and any
landmarks. Landmarks with the same name correspond, and a recording needn't mark them all.

`average(recordings, Options { … })` takes these, which are all optional.

| Option | Default | What it sets |
|-|-|-|
| `steps` | the median length | The curve's length |
| `channels` | | A `ChannelOptions` for each channel, with the next three |
| … `weight` | 1 | Its share in the cost. Channels keep their units, so use this if those differ |
| … `min_tolerance` | 5% of the curve's range | The least that the band reaches to each side |
| … `even_out` | `false` | Whether the recordings get the same level and size before they're aligned. See below |
| `band_width` | 2 | How many spreads the band reaches to each side |
| `timing_tolerance` | 0.05 | How early or late a recording may be, as a share of its duration |
| `max_shift` | no limit | How many steps a sample may move from even pacing between landmarks |
| `votes` | `:per_recording` | `:per_sample` gives the classic update, in which one tall recording can raise a spike |
| `max_rounds`, `min_gain` | 30, 0.0001 | The rounds end after this many, or when one saves no more than this share of the cost |
| `skip_bad` | `false` | Whether to leave out the recordings that have a flaw, and average the rest. See below |

It fails with a `Problem` that names any recording at fault, as in:

    landmarks come in conflicting orders: "top" is before "drop" in "a", "c"; "drop" is before "top" in "b"

## What comes out
| In the `Shape` | |
|-|-|
| `curve[channel][step]` | The typical curve |
| `band.spread`, `band.low`, `band.high` | The recorded samples' root mean square difference from the curve, and the band's edges, indexed likewise |
| `times[step]`, `landmarks[name]` | When a step is typically reached, from 0 to 1, and each landmark's step |
| `costs`, `ending` | The total cost at the start and after each accepted round, and why the rounds ended |
| `reports` | One for each recording that was averaged, in order |
| `left_out` | The `position`, `name` and `reason` of each that `skip_bad` left out, in order |
| `norm` | What you need to judge other recordings. See below |

| In a `Report` | |
|-|-|
| `alignment`, `cost` | Which samples are matched with which steps, and their weighted squared differences |
| `offsets[step]`, `slips` | How late it is at each step (negative for early), and the runs that are past the tolerance |
| `relative_duration` | Its duration over the median. Being slower throughout shows here, and isn't a slip |
| `relative_sizes[channel]` | Its range as recorded, highest less lowest, over the mean of all the ranges. It's 1 if all are flat |
| `excursions` | The runs of samples that are above or below the band, as recorded |
| `scores[channel]`, `score` | How far it is from the curve, measured by the band, and the largest of those |

A recorded sample's distance is its difference from the curve, over that of the band's edge on the same
side. So it's 0 on the curve and 1 on the edge. It's at most 1e90, which any difference counts as where
the edge is on the curve. A channel's score takes the mean squared distance at each step, and is the
square root of the mean of those. Weights play no part in it.

## Leaving out bad recordings
One broken recording gets the whole call refused. With `skip_bad` on, it's left out and listed, and you
get just the shape that the kept recordings would give alone.

```stet
shape = average(strides, Options { skip_bad: true })
for bad in shape.left_out {
  // 17: "stride 18" has fewer than 2 samples
  Console.print("{bad.position}: \"{bad.name}\" {bad.reason}")
}

gaps = shape.left_out.count(bad => bad.reason is :bad_value(_, _))
```

A `position` counts from 0 among those that you gave, and a `reason` is a `Flaw`. One that has several
flaws is listed for one of them. It has no report, so `reports[at]` may not be about `strides[at]`: go by
the report's `name`.

| `reason` | The recording |
|-|-|
| `:no_channels`, `:uneven_channels`, `:too_short` | has no channels, channels of different lengths, or fewer than 2 samples |
| `:bad_value(channel, sample)` | has a value that isn't a number from -1e90 to 1e90 |
| `:landmark_outside(name)`, `:repeated_landmark(name)` | marks a landmark outside its samples, or more than once |
| `:channels_unlike_kept(found, expected)` | has the wrong number of channels |
| `:repeated_name` | has the name of an earlier one that's kept |

The right number of channels is the number that the options describe. If they describe none, it's the
commonest among the recordings that have no flaw from the first three rows. On a tie, it's that of the
earliest of those tied.

The call still fails in two cases:
- **None is left.** You get the same `Problem` as with the option off.
- **The kept recordings' landmarks conflict,** since nothing says which side is mistaken. The `Problem`
  names only kept recordings.

## Judging against a norm
A recording that you add to the average widens the band that it's measured by. So average your good
recordings once, keep the norm, and judge new ones against it. They count toward nothing in it.

```stet
import io
import shapes/typicalshape { Norm, Recording, average }

fn save_norm(healthy: [Recording]) {
  norm = average(healthy).norm
  io.save("strides.norm", norm.text())
}

// This can be in another run, months later.
fn examine(stride: Recording) {
  norm = Norm.load(io.read_text("strides.norm"))
  report = norm.judge(stride)
  Console.print("{report.name} scores {report.score.to_fixed(2)}")
}
```

A `Norm` has its shape's `curve`, `band`, `times` and `landmarks`. It also keeps the options that judging
uses: the weights, `even_out`, `max_shift` and `timing_tolerance`.

`judge` takes one recording, of any length and name, and takes about as long as one alignment. A recording
that the norm was made from gets just the report that it had in the average.
- With `even_out` on, it's evened to the same lowest and highest as the norm's recordings were. It's left
  as it is if it's flat there, or if they all were.
- Its offsets are from the norm's times. They're read where the norm's recordings moved, and at the
  landmarks that it marks.
- Its relative duration and sizes are over the median duration and the mean ranges of the norm's
  recordings. A size is at most 1e90. If they were all flat in a channel, it's 1 for a flat recording and
  otherwise 1e90.
- It may mark any of the norm's landmarks, or none. It's refused with a `Problem` if it marks another, or
  has two in the opposite order to their steps. It's also refused if it has a flaw that `average` would
  refuse, or another number of channels.

`text` returns JSON with a version. It holds no recording's name, and doesn't grow with their number. With
`even_out` on, it does hold one recording's evened shape, and if they differ only in the levels of flat
channels, that recording's other channels too. `Norm.load` fails with a `BadNorm`, which says why,
unless the text is a whole and consistent norm of a known version. It can't tell that a number was
changed to another that fits. A saved norm keeps the steps at which it reads time. If an old one gives
false slips, average its recordings again.

Judging has these limits:
- **A score leaves out timing.** A stride that has the right shape at the wrong time can score 0. Look at
  `slips` and `relative_duration` too.
- **New recordings leave a band more often than those that made it,** since the curve and the band were
  fitted to those. With a norm of ten drawn strides, it was about twice as often. So rank by `score`, and
  set any cutoff from good recordings that aren't in the norm.
- **What counts as noise is settled by the norm's recordings.** One that's much noisier can get false
  slips, above all with `even_out` on.
- **A norm of one recording, or of copies, tells noise only by how jagged it is.** A feature then has to
  be about 10 times the noise, and a movement that turns round every few samples throughout isn't timed.
  Noise that's been smoothed is timed, and so is any in under 20 samples. Use two or more recordings then.

## Evening out level and size
Time warping can pass off a difference in level or size as one in timing. A stride that bends the knee
less is then reported as late going up and early coming down, and it distorts the curve's peak. Turn on
`even_out` for a channel in which every recording has the same clear movement, but some are shallower
or deeper, or come from a sensor that sits high or low.

```stet
shape = average(strides, Options { channels: [ChannelOptions { even_out: true }] })
```

In that channel, each recording is shifted and stretched so that its lowest sample is at the mean of the
recordings' lowest samples, and its highest at the mean of their highest. One that's flat there is left
as it is, and counts toward neither mean.

The alignments, the curve, the costs and all timing use the evened samples. The spread, the band and the
excursions use the samples as recorded, over the same alignments. So a shallow stride is reported as too
low, in your units, and not as late. `relative_sizes` says how shallow, with the setting on or off.

It has these limits:
- **One stray spike sets a recording's range.** The rest of that recording is then squeezed, and the
  means move for all. Take out spikes first. Ordinary noise does a little of the same, so noisy
  recordings that already agree in level and size get somewhat more false slips with it on.
- **A channel that's only noise is stretched like any other.** So is a recording that holds nothing but
  noise, which becomes as large as the others' movement. Leave it off for such a channel.
- **A small feature is stretched along with the large one.** If a recording is shallow only in its main
  peak, its other peaks come out too high, and that can pass for timing.

## Peak heights
A peak or a dip that has the same samples in every recording has that height in the curve, up to
rounding, however sharp it is. It comes at the typical time, and a marked top is at its landmark's
step. In a channel that's evened out, all of this is about the evened samples. The height may be off in
these cases, and nothing in the result says so but the spread there:

- **`max_shift` is too small.** It has to reach from each recording's peak to the typical time.
- **There are too few `steps`.** Allow one for each of the peak's samples, each landmark and each end.
  Where peaks are so crowded that some would be over 5 steps from their time, those near a higher one
  give way first.
- **The alignment matches the peak with something else.** That can happen if its channel has no weight,
  if larger features disagree with it, if it's little higher than the noise, or if a recording starts
  or ends partway up it. Mark the top in every recording. It also happens if a landmark is before it in
  one recording and after it in another.
- **Several peaks are crowded into few steps,** so that a rest between two of them gets none. The
  alignment may then match one with its neighbor, or put a landmark that only some recordings mark
  beside its top. Mark the tops in every recording, or give as many steps as there are samples.
- **It's among others of just the same height,** of which the recordings have different numbers, and
  it isn't sharp as described below. Mark its top.

Real recordings seldom have just the same samples. Their peak is looked after too if it's sharp: its
top is the highest within two steps, and stands out there by more than the noise and 2% of the range.
Its height is then the mean of what's matched with its step, but no less than every recording reaches
there. Any other peak is a plain mean, and few steps can round it off.

A narrow peak keeps a step for each of its samples. With far fewer steps than samples it therefore
looks wider than it is, and near an end or another peak it may be up to 5 steps from its typical time.
A wide one shares its top step with its flanks, so the spread there may not be 0.

## What to expect
- The rounds find a good curve, which may not be the best possible.
- Time warping can pass off some of a difference in height as one in timing. A low, broad peak may be
  reported as late going up and early coming down. If the recordings rest at different levels, the
  curve may rest near the highest or the lowest, with too thin a band. Turn on `even_out` for that.
  Landmarks, `max_shift`, or giving the weight to a steadier channel all limit it too.
- A feature of under about 8 times the noise isn't timed unless you mark it. A slow drift in a rest can
  now and then be taken for a feature, and give a false slip. Where nothing else stands out, so can any
  noise that's been smoothed a lot, or that's in recordings of under 20 samples. A slip that starts or
  ends in a rest has only a rough sample there.
- A flickering last digit counts as noise, in any units. The digit is the smallest change from one
  sample to the next. It flickers if, in at least half of the recordings, a steady reading goes up or down
  by one digit for up to 3 samples and comes straight back. A feature of under about 4 digits then isn't
  timed unless you mark it, even if it's real. The exception is where the whole range is under 10 digits
  and most of the recordings turn round equally often, as a lone one always does. Their blips are taken
  for the movement, so a flicker can give false slips there. With `even_out` on, a flicker also moves a
  recording's lowest sample, and a few in 100 may slip.
- One odd recording doesn't cost the curve a clear peak or dip that the other nine have, whatever it's
  called. The exception is one that rests above that peak's top, or below that dip. It can spread the
  peak over the whole rest, unless `even_out` is on.
- With few steps, the rounds take some from the rests and give them to the slopes. A peak that's 3 or 4
  steps wide at half its height can come out over half as wide again. At 15 steps it keeps its width.
- There's one band for all, and each recording that's averaged counts toward it. With five or fewer, even
  an odd one seldom leaves a band of 2 spreads. Judge it against a norm of the others, look at
  `relative_sizes`, or set `band_width: 0.0` and a `min_tolerance` of your own.
- An alignment takes time, and a byte of memory, for every pair of a sample and a step, and one runs
  on each core. For recordings of over 10,000 samples, mark landmarks or set `max_shift`.

On four cores, each of these from test/large.stet takes under a second: 1,000 recordings of 200
samples, 50 of 1,000 in three channels, 4 of 5,000, and 4 of 100,000 with 1,000 landmarks. Ten of
10,000 with no landmarks take 10 seconds and 500 MB. Judging one more against any of the first four takes
under 50 ms, and judging 1,000,000 samples against 200 steps takes under half a second.

## What's proved
The proofs are about calls that return, or fail with a `Problem`. That a call never
panics or runs forever is only tested.

**With `skip_bad`**
- A recording is kept just when it has no flaw of its own, it has the right number of channels as given
  above, and no earlier one with its name is kept.
- If any recording could be averaged alone with your options, only a conflict among landmarks gets the
  call refused.
- In a shape, each recording has a report or is listed, and never both. The list is in order, and each
  position, name and reason is true. With the option off, it's empty.
- Apart from the list, the shape is exactly the one that the kept recordings give with the option off.
  The other groups below are then about the kept recordings.
- If none is left, the call is refused for a true reason. That it's the same reason as with the option off
  is only tested.

**What's accepted**
- `average` fails just when the input is bad or its landmarks conflict. Good input is one or more
  recordings with different names and the same number of channels, at least one. A recording's channels
  have one length of 2 or more, and values from -1e90 to 1e90. It marks each landmark at most once, on
  one of its samples. The options describe every channel or none.
- Landmarks conflict if they go round in a circle, each before the next in some recording, however
  many recordings that takes. If one order of the landmarks suits every recording, they're accepted.
- What a `Problem` says is true. A recording that it names has that flaw. A conflict is a closed
  circle, and each link names all the recordings that have it that way round, and no others.
- The circle comes from a library's search, so that it really is one is checked on every call. A false
  one would panic, and wouldn't be reported as a conflict.

**Every shape**
- There's a report for each recording, in order. It has a relative size and a score for each channel, and
  the curve, the spread and the band's edges have a row for each. Every row, `times` and each report's
  `offsets` have the `steps` that you asked for, or else the median length, which is the greater of two
  middle ones.
- Each alignment goes from the first sample and step to the last, never goes back, and skips none.
- It matches each of the recording's landmarks with that landmark's step. That every landmark has a
  step, and that those steps are in each recording's order, is checked on every call. Which step it is
  isn't proved.
- A report's cost is the squared differences of its aligned samples from the returned curve, times your
  weights, added up over its alignment in each channel. The last of `costs` is the sum of the reports'
  costs.
- The aligned samples are just those that you recorded, wherever `even_out` is off or a recording is flat.
  Elsewhere they're the evened ones, whose values are only tested.
- No cost in `costs` is higher than the one before. The rounds stop at the first that saves no more than
  `min_gain`, or after `max_rounds`, or at a rejected one, and `ending` says which.
- Every sample that's above or below the returned band is in an excursion for that channel and side,
  and every sample of an excursion is outside the band on that side. Both are about the samples as you
  recorded them, with `even_out` on or off. A sample that's matched with several steps is outside the
  band if it's outside at any of them.

**Every norm**
- It has its shape's curve, band, times and landmarks, and keeps your weights, `even_out`, `max_shift` and
  `timing_tolerance`.
- It doesn't refuse a recording that it was made from, and gives it just the report that it had in the
  average. That a saved and loaded norm does so too is only tested.
- `judge` fails just when the recording isn't good input as above, has another number of channels, marks
  a landmark that the norm doesn't have, or has two in the opposite order to their steps. The `Problem`
  names the recording, and a flaw that it has.
- A judged recording's alignment goes from the first sample and step to the last, never goes back, skips
  none, and matches its landmarks with the norm's steps. Its cost and its excursions keep the rules above,
  with the norm's curve, weights and band. These two points hold for a norm that was loaded, too.
- A norm that loads has a curve and a band with a row for each channel, and a value for each of its times.

**Peaks.** That a shared peak keeps its height in the returned curve is only tested. Three stages on the
way are proved, each by itself. It isn't proved that a peak gets from one stage to the next, that there's
room for it, or that the alignment matches it rightly. The stages are about the aligned samples, and hold
for dips too.
- **Finding it.** The curve starts from one of the recordings. A sample of that one which is higher than
  both of its neighbors is found as a shared peak, if it's marked and every recording has such a top of
  just that height.
- **Resampling.** The samples of a peak that are chosen to be kept each get a step of their own, in order,
  and keep their exact values. Which ones are chosen isn't proved.
- **The rounds.** Take a peak that the rounds are told to keep. If the curve reaches some height at its
  step, and every recording has a sample matched with that step which does too, a round doesn't take the
  peak below that height. If it's shared, and those samples are all tops of just the curve's height, it
  doesn't move at all. Both hold through all the rounds if those samples are landmarks at that step.

**Only tested**
- An alignment is the cheapest one allowed, compared with the textbook algorithm, and keeps within
  `max_shift`.
- A round moves the curve to the mean of what's matched with each step, and is rejected only if it would
  raise the cost. The recordings are then aligned again, so the returned curve is only near the mean of
  the returned alignments.
- A few odd recordings don't cost the curve a feature that nine in ten have, with the exception given
  above. The drawn features are as small as 1/60 of the range, and 25 times the noise.
- The curve keeps the height of a shared peak or dip, and has the typical timing. The drawn recordings
  have up to five peaks and dips in two channels, and up to eleven landmarks. With several peaks in the
  fewest steps allowed, they're drawn only with every top marked, because of the limit given above.
- Each of several nearby peaks is averaged by itself, even if one has another's height in some recording.
- The values of the evened samples, of the scores and of `relative_sizes`, and that the numbers returned
  are finite.
- With `even_out` on, recordings that differ only in level and in a positive factor have no slips, and at
  the default length their curve is their point-by-point mean. Both are up to rounding, which can change
  the shape of a recording whose range is under about a billionth of its level.
- The spread and where the band's edges are. For an excursion, its `excess`, its steps, its place in the
  list, and that it's the whole run.
- All that's said about timing: that a landmark's step is at its typical time, the values in `times` and
  `offsets`, `slips` and `relative_duration`. Of drawn recordings that are on time, with weak movements,
  rounded readings or a norm of one, at most 1 in 50 may slip. False slips are known for recordings of
  about 12 samples, for many noisy channels, and for a landmark in a rest that few recordings mark.
  REVIEWS.md has those inputs.
- That a conflict leaves out the landmarks which only lie in between, and the wording of a `Problem`
  or a `Flaw`.
- That a norm's text loads as the same norm, has no recording's name and doesn't grow with their number.
  Also what else loading refuses, and that whatever loads judges with finite numbers and no panic.

# typicalshape

This package finds the typical shape of a movement that you've recorded several times, such as a stride
or a heartbeat, and tells you how each recording differs from it.

Repetitions differ in length and pacing, so a point-by-point mean smears their peaks. The package instead
aligns each recording with a working curve by time warping, updates the curve from the aligned samples,
and repeats. You get the curve, a tolerance band around it, and a report of where each recording runs
early, late or outside the band. You can save the result as a norm, and judge new recordings against it.

## A first program
Add the package to your project with `stet add DIR shapes/typicalshape`, where DIR is this folder. This
program averages three jumps, and then judges a fourth.

```stet
import shapes/typicalshape { Landmark, Recording, average }

fn jump(name: Str, heights: List<F64>, top: Int) -> Recording {
  Recording { name, channels: [heights], landmarks: [Landmark { name: "top", sample: top }] }
}

fn main() {
  shape = average([
    jump("first", [0.0, 0.0, 4.0, 9.0, 4.0, 0.0, 0.0], 3),
    jump("second", [0.0, 0.0, 5.0, 10.0, 5.0, 0.0, 0.0], 3),
    jump("third", [0.0, 0.0, 0.0, 0.0, 0.0, 6.0, 11.0, 6.0, 0.0], 6),
  ])

  Console.print("The typical jump is {shape.curve[0]}.")
  for report in shape.reports {
    for slip in report.slips {
      Console.print("The {report.name} is {slip.direction} by up to {slip.amount.to_fixed(2)}.")
    }
  }

  fourth = shape.norm.judge(jump("fourth", [0.0, 0.0, 5.0, 14.0, 5.0, 0.0, 0.0], 3))
  for excursion in fourth.excursions {
    Console.print("The fourth is {excursion.side} the band by {excursion.excess.to_fixed(2)}.")
  }
}
```

It prints this:

```text
The typical jump is [0, 0, 5, 10, 5, 0, 0].
The third is late by up to 0.29.
The fourth is above the band by 2.37.
```

A recording has *samples*, and the curve has *steps*. A *slip* is a stretch where a recording is early or
late, by a share of its own duration. An *excursion* is a stretch where it's outside the band.

demo/main.stet is a fuller program, with two channels. Build it with
`stet build demo/main.stet -o tmp/demo`, and run `tmp/demo`. Read [Limits](#limits) before you rely on a
report.

## Averaging recordings
A `Recording` has a unique name, one list of evenly spaced samples for each channel, and any landmarks.
A landmark names a moment, such as the top of a jump. Landmarks with the same name are matched with each
other, and a recording needn't mark them all.

`average(recordings, Options { … })` takes these options, and you can leave out any of them.

| Option | Default | What it does |
|-|-|-|
| `steps` | the median length | It sets the curve's length. |
| `channels` | | It has a `ChannelOptions` for each channel, with the next three options. |
| … `weight` | 1 | It sets the channel's share in the cost. Channels keep their units, so use it if those differ. |
| … `min_tolerance` | 5% of the curve's range | The band reaches at least this far to each side. |
| … `even_out` | `false` | It gives the recordings the same level and size before they're aligned. |
| `band_width` | 2 | The band reaches this many spreads to each side. |
| `timing_tolerance` | 0.05 | A recording may be early or late by this share of its duration without a slip. |
| `max_shift` | no limit | A sample may move this many steps from even pacing between landmarks. |
| `votes` | `:per_recording` | Each recording has one vote at a step. `:per_sample` gives the classic update, in which one tall recording can raise a spike. |
| `max_rounds`, `min_gain` | 30, 0.0001 | The rounds end after this many, or when one saves no more than this share of the cost. A round that would raise the cost is rejected, and ends them too. |
| `skip_bad` | `false` | It leaves out the recordings that have a flaw, and averages the rest. |

Bad input fails with a `Problem` that names any recording at fault, as in:

    landmarks come in conflicting orders: "top" is before "drop" in "a", "c"; "drop" is before "top" in "b"

Otherwise you get a `Shape`.

| In the `Shape` | What it tells you |
|-|-|
| `curve[channel][step]` | This is the typical curve. |
| `band.spread`, `band.low`, `band.high` | The spread is the recorded samples' root mean square difference from the curve, and the others are the band's edges. They're indexed as the curve is. |
| `times[step]`, `landmarks[name]` | These say when a step is typically reached, from 0 to 1, and which step a landmark is at. |
| `costs`, `ending` | These give the total cost at the start and after each accepted round, and why the rounds ended. |
| `reports` | There's one for each recording that was averaged, in order. |
| `left_out` | It has the `position`, `name` and `reason` of each recording that `skip_bad` left out, in order. |
| `norm` | It judges other recordings. |

| In a `Report` | What it tells you |
|-|-|
| `alignment`, `cost` | These say which samples are matched with which steps, and add up their weighted squared differences. |
| `offsets[step]`, `slips` | An offset is how late the recording is at a step, and is negative if it's early. The slips are the runs that are past the tolerance. |
| `relative_duration` | This is its duration over the median. Being slower throughout shows here, and isn't a slip. |
| `relative_sizes[channel]` | This is its range as recorded, highest less lowest, over the mean of all the ranges. It's 1 if all are flat. |
| `excursions` | These are the runs of samples that are above or below the band, as recorded. |
| `scores[channel]`, `score` | A channel's score is how far it is from the curve, measured by the band. `score` is the largest of them. |

A recorded sample's distance is its difference from the curve, over that of the band's edge on the same
side. So it's 0 on the curve and 1 on the edge. It's at most 1e90, which any difference counts as where
the edge is on the curve. A channel's score takes the mean squared distance at each step, and is the
square root of the mean of those. Weights play no part in it.

### Peaks keep their height
A peak or a dip that has the same samples in every recording has that height in the curve, up to
rounding, however sharp it is. It comes at the typical time, and a marked top is at its landmark's
step. In a channel that's evened out, all of this is about the evened samples.

Real recordings seldom have just the same samples. Their peak is looked after too if it's sharp, which
means that its top is the highest within two steps, and stands out there by more than the noise and 2% of
the range. Its height is then the mean of what's matched with its step, but no less than every recording
reaches there. Any other peak is a plain mean.

One odd recording doesn't cost the curve a clear peak or dip that the other nine have, whatever it's
called. [Limits](#limits) has the exceptions to all of these.

### Evening out level and size
Time warping can pass off a difference in level or size as one in timing. A stride that bends the knee
less is then reported as late going up and early coming down, and it distorts the curve's peak. Turn on
`even_out` for a channel in which every recording has the same clear movement, but some are shallower
or deeper, or come from a sensor that sits high or low.

```stet
shape = average(strides, Options { channels: [ChannelOptions { even_out: true }] })
```

In that channel, each recording is shifted and stretched so that its lowest sample is at the mean of the
recordings' lowest samples, and its highest at the mean of their highest. One that's flat there is left
as it is, and counts toward neither mean.

The alignments, the curve, the costs and all timing use the evened samples. The spread, the band and the
excursions use the samples as recorded, over the same alignments. So a shallow stride is reported as too
low, in your units, and not as late. `relative_sizes` says how shallow, with the setting on or off.

### Leaving out bad recordings
One broken recording gets the whole call refused. With `skip_bad` on, it's left out and listed, and you
get just the shape that the kept recordings would give alone.

```stet
shape = average(strides, Options { skip_bad: true })
for bad in shape.left_out {
  // 17: "stride 18" has fewer than 2 samples
  Console.print("{bad.position}: \"{bad.name}\" {bad.reason}")
}

gaps = shape.left_out.count(bad => bad.reason is :bad_value(_, _))
```

A `position` counts from 0 among those that you gave, and a `reason` is a `Flaw`. One that has several
flaws is listed for one of them. It has no report, so `reports[at]` may not be about `strides[at]`: go by
the report's `name`.

| `reason` | The recording |
|-|-|
| `:no_channels`, `:uneven_channels`, `:too_short` | has no channels, channels of different lengths, or fewer than 2 samples |
| `:bad_value(channel, sample)` | has a value that isn't a number from -1e90 to 1e90 |
| `:landmark_outside(name)`, `:repeated_landmark(name)` | marks a landmark outside its samples, or more than once |
| `:channels_unlike_kept(found, expected)` | has the wrong number of channels |
| `:repeated_name` | has the name of an earlier one that's kept |

The right number of channels is the number that the options describe. If they describe none, it's the
commonest among the recordings that have no flaw from the first three rows. On a tie, it's that of the
earliest of those tied.

The call still fails in two cases:
- **None is left.** You get the same `Problem` as with the option off.
- **The kept recordings' landmarks conflict,** since nothing says which side is mistaken. The `Problem`
  names only kept recordings.

## Judging against a norm
A recording that you add to the average widens the band that it's measured by. So average your good
recordings once, keep the norm, and judge new ones against it. They count toward nothing in it.

```stet
import io
import shapes/typicalshape { Norm, Recording, average }

fn save_norm(healthy: [Recording]) {
  norm = average(healthy).norm
  io.save("strides.norm", norm.text())
}

// This can be in another run, months later.
fn examine(stride: Recording) {
  norm = Norm.load(io.read_text("strides.norm"))
  report = norm.judge(stride)
  Console.print("{report.name} scores {report.score.to_fixed(2)}")
}
```

A `Norm` has its shape's `curve`, `band`, `times` and `landmarks`. It also keeps the options that judging
uses: the weights, `even_out`, `max_shift` and `timing_tolerance`.

`judge` takes one recording, of any length and name, and takes about as long as one alignment. A recording
that the norm was made from gets just the report that it had in the average.
- With `even_out` on, it's evened to the same lowest and highest as the norm's recordings were. It's left
  as it is if it's flat there, or if they all were.
- Its offsets are from the norm's times. They're read where the norm's recordings moved, and at the
  landmarks that it marks.
- Its relative duration and sizes are over the median duration and the mean ranges of the norm's
  recordings. A size is at most 1e90. If they were all flat in a channel, it's 1 for a flat recording and
  otherwise 1e90.
- It may mark any of the norm's landmarks, or none. It's refused with a `Problem` if it marks another, or
  has two in the opposite order to their steps. It's also refused if it has a flaw that `average` would
  refuse, or another number of channels.

`text` returns JSON with a version. It holds no recording's name, and doesn't grow with their number. With
`even_out` on, it does hold one recording's evened shape, and if they differ only in the levels of flat
channels, that recording's other channels too. `Norm.load` fails with a `BadNorm`, which says why,
if the text's version is unknown, or a part is missing, unknown, out of range or at odds with another.

## Limits
The ones that you're most likely to meet come first.

### The band and the score
- **With five recordings or fewer, even an odd one seldom leaves the band.** There's one band for all, and
  each recording that's averaged widens it. Judge the odd one against a norm of the others, look at
  `relative_sizes`, or set `band_width: 0.0` and a `min_tolerance` of your own.
- **New recordings leave a band more often than those that made it,** since the curve and the band were
  fitted to those. With a norm of ten drawn strides, it was about twice as often. So rank by `score`, and
  set any cutoff from good recordings that aren't in the norm.
- **A score leaves out timing.** A stride that has the right shape at the wrong time can score 0. Look at
  `slips` and `relative_duration` too.
- **A score under 1 can have excursions,** since it's a mean over all of the steps. Look at
  `excursions` too.
- **A recording with far fewer samples than there are steps nearly always leaves the band,** even if it's
  only faster. Each sample is matched with several steps, and has to be inside at all of them. Interpolate
  it to about the length of the others first, or set a `min_tolerance` that covers the change from one of
  its samples to the next.
- **A channel that's constant in the norm swamps `score`.** Its band has no width, so the least difference
  there gives a score near 1e90. Give that channel a `min_tolerance`, or read `scores` by channel.

### Differences in level and size
- **A difference in height can pass for one in timing.** A low, broad peak may be reported as late going
  up and early coming down. If the recordings rest at different levels, the curve may rest near the highest
  or the lowest, with too thin a band. Turn on `even_out`. Landmarks, `max_shift`, or giving the weight to
  a steadier channel all limit it too.
- **One odd recording can erase a small peak if it rests above that peak's top,** or below a dip. The peak
  is then spread over the whole rest. Turn on `even_out`.
- **`even_out` stretches noise like anything else.** A channel or a recording that holds nothing but noise
  becomes as large as the others' movement. Noisy recordings that already agree in level and size get
  somewhat more false slips with it on. Leave it off for such channels.
- **`even_out` stretches a small feature along with the large one.** If a recording is shallow only in its
  main peak, its other peaks come out too high, and that can pass for timing. Leave it off if your
  recordings differ in that way.

### Mistakes in the input
- **A stray spike of ten times a peak's height can nearly double that peak,** even with `even_out` off.
  With it on, the spike also sets its recording's range, which squeezes the rest of that recording and moves
  the means for all. `skip_bad` doesn't count a spike as a flaw, so take out spikes first.
- **One misplaced mark lowers a peak,** because whatever it marks is averaged into the top. Its recording
  gets a slip and a high `cost`, so check the marks of any such recording, and average again.
- **`skip_bad` can leave out nearly all of the recordings and still succeed.** For example, it keeps only
  the first if they all have the same name. Always look at `left_out`.
- **`judge` can refuse an order of landmarks that no recording contradicted.** Two that were never marked
  together still have an order in the norm. Mark both in the recordings that you average.

### Slips that are missed
- **A feature of under about 8 times the noise isn't timed,** and nor is one of under about 4 digits where
  the last digit flickers. Mark it, since a landmark is always timed.
- **One recording that sits high, or is very noisy, can hide another's slip,** since it adds to what counts
  as noise for all. Turn on `even_out` for a high one, leave out a noisy one, or mark the feature.
- **A norm of one recording, or of copies, tells noise only by how jagged it is.** A feature then has to be
  about 10 times the noise, and from 20 samples on, a movement that turns round every few samples
  throughout isn't timed. Use two or more recordings.

### False slips
- **Recordings of about 16 samples or fewer can slip just because their lengths differ.** Interpolate them
  to more samples, or raise `timing_tolerance`.
- **A landmark in a rest that few recordings mark can give those few a slip,** since the others' noise
  decides its step. Mark it in all of them, or in none.
- **Many noisy channels give a few slips in a rest.** Give the weight to one or two clear channels, and 0
  to the others.
- **Smooth noise can be taken for a feature.** That happens now and then to a slow drift in a rest. Where
  nothing else stands out, or the norm is of one recording, it can happen to any noise that's been smoothed
  a lot, or that's in under 20 samples. Pass the samples unsmoothed, and use two or more recordings.
- **A judged recording that's much noisier than the norm's can slip,** above all with `even_out` on. The
  norm's recordings settle what counts as noise, so make it from ones that are as noisy as those you judge.
- **A flickering last digit can slip in a small range.** The digit is the smallest change from one sample
  to the next. It flickers if, in at least half of the recordings, a steady reading goes up or down by one
  digit for up to 3 samples and comes straight back. That counts as noise, in any units, unless the whole
  range is under 10 digits and most of the recordings turn round equally often, as a lone one always does.
  With `even_out` on, a flicker also moves a recording's lowest sample, and a few in 100 may slip. Record
  with more digits, or take out the blips first.
- **A slip that starts or ends in a rest has only a rough sample there.** Go by its `amount`, or by the
  offset at a landmark.

### The height and width of a peak
If a shared peak's height is off for one of these reasons, nothing in the result says so but the spread
there.
- **`max_shift` can be too small to line a peak up.** Make it reach from each recording's peak to the
  typical time.
- **The alignment can match a peak with something else.** That can happen if its channel has no weight, if
  larger features disagree with it, if it's little higher than the noise, or if a recording starts or ends
  partway up it. It can also happen to a peak that isn't sharp, among others of just the same height of
  which the recordings have different numbers. Mark the top in every recording, and see that no other
  landmark is before it in one recording and after it in another.
- **There can be too few `steps` for a peak.** Allow one for each of its samples, each landmark and each
  end. Where peaks are so crowded that some would be over 5 steps from their time, those near a higher one
  give way first. Few steps can also round off a peak that's neither shared nor sharp.
- **Several peaks can be so crowded that a rest between two of them gets no step.** The alignment may then
  match one with its neighbor, or put a landmark that only some recordings mark beside its top. Mark the
  tops in every recording, or give as many steps as there are samples.
- **Few steps make a peak look wider than it is.** A narrow one keeps a step for each of its samples, and
  near an end or another peak it may be up to 5 steps from its typical time. The rounds also take steps from
  the rests and give them to the slopes, so a peak that's 3 or 4 steps wide at half its height can come out
  over half as wide again. A wide one shares its top step with its flanks, so the spread there may not be 0.
  Give more steps, since a peak that's 15 steps wide keeps its width.

### Long recordings, repeat runs and saved norms
- **An alignment takes time, and a byte of memory, for every pair of a sample and a step,** and one runs on
  each core. For recordings of over 10,000 samples, mark landmarks or set `max_shift`.
- **With whole-number readings, the recordings' order can change the curve a little,** and now and then a
  slip. Nothing is random, but the order affects rounding, which may settle a near tie. Sort the recordings
  by name if you need the same answer every time.
- **The rounds find a good curve, which may not be the best possible.** Landmarks steer them toward the one
  that you expect.
- **A saved norm keeps the steps at which it reads time.** If one from an earlier release gives false
  slips, average its recordings again.
- **`Norm.load` can't tell that a number was changed to another that fits.** Keep a checksum beside the text
  if that matters.

## Speed
On four cores, each of these from test/large.stet takes under a second: 1,000 recordings of 200
samples, 50 of 1,000 in three channels, 4 of 5,000, and 4 of 100,000 with 1,000 landmarks. Ten of
10,000 with no landmarks take 10 seconds and 500 MB. Judging one more against any of the first four takes
under 50 ms, and judging 1,000,000 samples against 200 steps takes under half a second.

## What's proved
The proofs are about calls that return, or fail with a `Problem`. That a call never
panics or runs forever is only tested.

**What's accepted**
- `average` fails just when the input is bad or its landmarks conflict. Good input is one or more
  recordings with different names and the same number of channels, at least one. A recording's channels
  have one length of 2 or more, and values from -1e90 to 1e90. It marks each landmark at most once, on
  one of its samples. The options describe every channel or none.
- Landmarks conflict if they go round in a circle, each before the next in some recording, however
  many recordings that takes. If one order of the landmarks suits every recording, they're accepted.
- What a `Problem` says is true. A recording that it names has that flaw. A conflict is a closed
  circle, and each link names all the recordings that have it that way round, and no others.
- The circle comes from a library's search, so that it really is one is checked on every call. A false
  one would panic, and wouldn't be reported as a conflict.

**Every shape**
- There's a report for each recording, in order. It has a relative size and a score for each channel, and
  the curve, the spread and the band's edges have a row for each. Every row, `times` and each report's
  `offsets` have the `steps` that you asked for, or else the median length, which is the greater of two
  middle ones.
- Each alignment goes from the first sample and step to the last, never goes back, and skips none.
- It matches each of the recording's landmarks with that landmark's step. That every landmark has a
  step, and that those steps are in each recording's order, is checked on every call. Which step it is
  isn't proved.
- A report's cost is the squared differences of its aligned samples from the returned curve, times your
  weights, added up over its alignment in each channel. The last of `costs` is the sum of the reports'
  costs.
- The aligned samples are just those that you recorded, wherever `even_out` is off or a recording is flat.
  Elsewhere they're the evened ones, whose values are only tested.
- No cost in `costs` is higher than the one before. The rounds stop at the first that saves no more than
  `min_gain`, or after `max_rounds`, or at a rejected one, and `ending` says which.
- Every sample that's above or below the returned band is in an excursion for that channel and side,
  and every sample of an excursion is outside the band on that side. Both are about the samples as you
  recorded them, with `even_out` on or off. A sample that's matched with several steps is outside the
  band if it's outside at any of them.

**Every norm**
- It has its shape's curve, band, times and landmarks, and keeps your weights, `even_out`, `max_shift` and
  `timing_tolerance`.
- It doesn't refuse a recording that it was made from, and gives it just the report that it had in the
  average. That a saved and loaded norm does so too is only tested.
- `judge` fails just when the recording isn't good input as above, has another number of channels, marks
  a landmark that the norm doesn't have, or has two in the opposite order to their steps. The `Problem`
  names the recording, and a flaw that it has.
- A judged recording's alignment goes from the first sample and step to the last, never goes back, skips
  none, and matches its landmarks with the norm's steps. Its cost and its excursions keep the rules above,
  with the norm's curve, weights and band. These two points hold for a norm that was loaded, too.
- A norm that loads has a curve and a band with a row for each channel, and a value for each of its times.

**With `skip_bad`**
- A recording is kept just when it has no flaw of its own, it has the right number of channels as given
  above, and no earlier one with its name is kept.
- If any recording could be averaged alone with your options, only a conflict among landmarks gets the
  call refused.
- In a shape, each recording has a report or is listed, and never both. The list is in order, and each
  position, name and reason is true. With the option off, it's empty.
- Apart from the list, the shape is exactly the one that the kept recordings give with the option off.
  The other groups here are then about the kept recordings.
- If none is left, the call is refused for a true reason. That it's the same reason as with the option off
  is only tested.

**Peaks.** That a shared peak keeps its height in the returned curve is only tested. Three stages on the
way are proved, each by itself. It isn't proved that a peak gets from one stage to the next, that there's
room for it, or that the alignment matches it rightly. The stages are about the aligned samples, and hold
for dips too.
- **Finding it.** The curve starts from one of the recordings. A sample of that one which is higher than
  both of its neighbors is found as a shared peak, if it's marked and every recording has such a top of
  just that height.
- **Resampling.** The samples of a peak that are chosen to be kept each get a step of their own, in order,
  and keep their exact values. Which ones are chosen isn't proved.
- **The rounds.** Take a peak that the rounds are told to keep. If the curve reaches some height at its
  step, and every recording has a sample matched with that step which does too, a round doesn't take the
  peak below that height. If it's shared, and those samples are all tops of just the curve's height, it
  doesn't move at all. Both hold through all the rounds if those samples are landmarks at that step.

## What's only tested
- An alignment is the cheapest one allowed, compared with the textbook algorithm, and keeps within
  `max_shift`.
- A round moves the curve to the mean of what's matched with each step, and is rejected only if it would
  raise the cost. The recordings are then aligned again, so the returned curve is only near the mean of
  the returned alignments.
- A few odd recordings don't cost the curve a feature that nine in ten have, with the exception under
  Limits. The drawn features are as small as 1/60 of the range, and 25 times the noise.
- The curve keeps the height of a shared peak or dip, and has the typical timing. The drawn recordings
  have up to five peaks and dips in two channels, and up to eleven landmarks. With several peaks in the
  fewest steps allowed, they're drawn only with every top marked, because of the limit on crowded peaks.
- Each of several nearby peaks is averaged by itself, even if one has another's height in some recording.
- The evened samples, the scores and `relative_sizes` have the values given above, and every number
  that's returned is finite.
- With `even_out` on, recordings that differ only in level and in a positive factor have no slips, and at
  the default length their curve is their point-by-point mean. Both are up to rounding, which can change
  the shape of a recording whose range is under about a billionth of its level.
- The spread and the band's edges have the values given above. An excursion is a whole run, and has the
  right `excess`, steps and place in the list.
- A landmark's step is at its typical time, and `times`, `offsets`, `slips` and `relative_duration` have the
  right values. Nothing about timing is proved. Of drawn recordings that are on time, with weak movements,
  rounded readings or a norm of one, at most 1 in 50 may slip.
- A conflict leaves out the landmarks which only lie in between, and a `Problem` or a `Flaw` keeps its
  wording.
- A norm's text loads as the same norm, has no recording's name and doesn't grow with their number.
  Loading refuses the other faults given above, and whatever loads judges with finite numbers and no panic.

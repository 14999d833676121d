# Notes

## Open questions
- **Does a conflict among landmarks reject the whole call, or just some recordings?** The whole
  call. Nothing says which side is mistaken, and an average that left some out would look complete.
- **Is a recording late if it's slower throughout?** No. Early and late are measured as a share of a
  recording's own duration, and its overall duration is reported separately.
- **Does every recording have to mark every landmark?** No. Landmarks correspond by name, and a
  recording is held to the ones that it marks.
- **Does each aligned sample get a vote in the update, or each recording?** Each recording, unless the
  caller asks otherwise. By sample, one tall recording pulls the peak into a spike and widens the band
  around itself. By recording, a round can raise the cost, and is then rejected and ends the rounds.
- **If there are few steps, does a peak keep its height or its timing?** Its height. It takes the steps
  that it needs, which may widen it or move it from an end or another peak.
- **Is a peak shared if its samples differ a little?** If it's sharp, it's treated nearly so. A broad one
  isn't, since its highest sample is mostly noise.
- **Should several unmarked peaks keep their heights when they're crowded into few steps?** They nearly
  always do, but it isn't promised, and README.md lists it as a limit. Making sure would mean treating
  shared tops as landmarks that the caller didn't give.
- **Should a recording count toward the band that it's judged by?** It does, so there's one band for all.
  But then, of five or fewer, one that's twice as high as the rest can have no excursion. The other way
  is to judge each by the spread of the others, or to use a median spread.
- **Should differences in level or height be taken out before aligning?** They aren't, so the cost is in
  the caller's units. But they then pass for timing: eight baselines from 0 to 0.14 average to 0.12, and
  peaks that differ only in height get slips. The other way is an option to level or scale each recording
  for the alignment, or a default `max_shift`.
- **With few steps, does the curve keep a peak's width or lower the cost?** It lowers the cost, which
  widens the peak. The other way is to average at full length and resample at the end.
- **Is it worse to report a false slip, or to miss one in a faint feature?** A false one. So a feature of
  under about 8 times the noise isn't timed.

## Rules that must always hold
1. An alignment never goes back in time, and leaves out none of my samples and no step of the curve.
2. Landmarks with the same name meet at the same step of the curve.
3. No accepted round makes the total squared alignment cost worse, and the last cost that I'm given
   is that of the curve and the alignments that I'm given.
4. If my recordings disagree about the order of their landmarks, I get their names and no average.
5. I'm told of every sample that's outside the band, and of none that's inside it.
6. A peak or dip that my recordings share keeps its height, however sharp it is and however their
   timing varies. README.md gives the limits.
7. Good input is never refused, and what a failure says about my input is true.
8. The curve and the band have a row for each channel, each with the steps that I asked for.

## Other rules
- A recording needs at least 2 samples, and the same number of channels as the others.
- Values have to be numbers from -1e90 to 1e90, so that no cost overflows. There are no missing
  values. Differences under about 1e-160 square to 0, and so don't guide an alignment.
- An option outside its type's range is the caller's mistake and panics. `Steps.of` and `Amount.of`
  test a number first.
- A recording marks each landmark at most once. Landmarks on one sample conflict with neither order,
  and several may share a step.
- A landmark's step is at its typical time, even if some recordings have it at an end or on another's
  sample. A recording that doesn't mark it counts with the time that its alignment gives.
- A failure describes one problem. If there are several conflicts, the next shows once it's mended.
- A value on the band's edge is inside it, and an offset of exactly the tolerance is on time.
- A sample that's matched with several steps is outside the band if it's outside at any of them.
- Typical timing is the median over the recordings. Every recording is on time at both ends.
- Timing is read at landmarks, and where most recordings move by clearly more than their noise. Across
  a rest, or a feature that's lost in the noise, offsets change evenly from one reading to the next.
- A round never takes a peak below a height that the curve and every recording reach there, even if
  the mean is lower and would cost less. That goes for either kind of vote. Nor does it raise a shared
  peak, while every recording has a sample of just that height there.
- Every turn of a lone recording, or of copies, is a shared peak. So with few steps its noise is kept
  and not averaged away.
- For peaks, noise is judged by the median bend from one sample to the next. A recording of under 20
  samples is taken to have none.
- Of equally cheap moves, an alignment takes the one that's closest to even pacing.
- Nothing is random. The order of the recordings affects only rounding, which may settle a near tie.

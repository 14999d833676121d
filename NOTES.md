# Notes

## Open questions
None.

## Rules that must always hold
1. An alignment never goes back in time, and leaves out none of my samples and no step of the curve.
2. Landmarks with the same name meet at the same step of the curve.
3. No accepted round makes the total squared alignment cost worse, and the last cost that I'm given
   is that of the curve and the alignments that I'm given, over the samples that were aligned.
4. If my recordings disagree about the order of their landmarks, I get their names and no average.
5. I'm told of every sample that's outside the band as I recorded it, and of none that's inside it.
6. A peak or dip that my recordings share keeps its height, however sharp it is and however their
   timing varies. In a channel that's evened out, that's about the evened samples. README.md gives
   the limits.
7. Good input is never refused, and what a failure says about my input is true.
8. The curve and the band have a row for each channel, each with the steps that I asked for.
9. With `even_out` on, recordings that differ only in level and in a positive factor have no slips. At
   the default length, their curve is their point-by-point mean, up to rounding.
10. Every number that I'm given is finite.

## Other rules
- `even_out` is set for each channel, and is off by default. It shifts and stretches each recording so
  that its lowest and highest samples are at the means of the recordings' lowest and highest. A flat
  recording is left as it is there, and counts toward neither mean.
- The alignments, the curve, the costs and all timing use the evened samples. The spread, the band and
  the excursions use the samples as recorded, over the same alignments.
- Evened samples that differ only by rounding count as equal. That's up to 1e-13 of a recording's
  largest magnitude, and never over a millionth of its range.
- A flat recording's level still counts in the cost, and so in its alignment. But if such levels are all
  that the evened recordings differ in, every offset is 0, however they're aligned.
- A relative size is a recording's range as recorded, over the mean of all the recordings' ranges, flat
  ones included. If all are flat in that channel, it's 1.
- A recording needs at least 2 samples, and the same number of channels as the others.
- Values have to be numbers from -1e90 to 1e90, so that no cost overflows. There are no missing
  values. Differences under about 1e-160 square to 0, and so don't guide an alignment.
- An option outside its type's range is the caller's mistake and panics. `Steps.of` and `Amount.of`
  test a number first.
- A recording marks each landmark at most once. Landmarks on one sample conflict with neither order,
  and several may share a step.
- A landmark's step is at its typical time, even if some recordings have it at an end or on another's
  sample. A recording that doesn't mark it counts with the time that its alignment gives.
- A conflict among landmarks rejects the whole call, since nothing says which side is mistaken.
- A failure describes one problem. If there are several conflicts, the next shows once it's mended.
- There's one band for all, and each recording counts toward it.
- A value on the band's edge is inside it, and an offset of exactly the tolerance is on time.
- A sample that's matched with several steps is outside the band if it's outside at any of them.
- Early and late are shares of a recording's own duration, so one that's slower throughout isn't late.
- A false slip is worse than a missed one, so a feature of under about 8 times the noise isn't timed.
- Typical timing is the median over the recordings. Every recording is on time at both ends.
- Timing is read at landmarks, and where most recordings move by clearly more than their noise. Across
  a rest, or a feature that's lost in the noise, offsets change evenly from one reading to the next.
- Each recording has one vote in the update, unless the caller asks otherwise. A round can then raise
  the cost, and is rejected and ends the rounds.
- With few steps, a peak keeps its height before its timing, and the cost is lowered even if that
  widens the peak.
- A round never takes a peak below a height that the curve and every recording reach there, even if
  the mean is lower and would cost less. That goes for either kind of vote. Nor does it raise a shared
  peak, while every recording has a sample of just that height there.
- Every turn of a lone recording, or of copies, is a shared peak. So with few steps its noise is kept
  and not averaged away.
- For peaks, noise is judged by the median bend from one sample to the next. A recording of under 20
  samples is taken to have none.
- Of equally cheap moves, an alignment takes the one that's closest to even pacing.
- Nothing is random. The order of the recordings affects only rounding, which may settle a near tie.

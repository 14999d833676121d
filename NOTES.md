# Notes

## Open questions
- Should rule 16 hold for an odd recording that rests above the top of the others' small peak? Its rest is
  then matched with that peak, and the rounds lower the cost by spreading the peak over the rest. That's
  the reviews' known gap of different resting levels, so it stands, and `even_out` mends it.

## Rules that must always hold
With `skip_bad` on, "my recordings" in every rule but 14 and 15 are those that are kept.

1. An alignment never goes back in time, and leaves out none of my samples and no step of the curve.
2. Landmarks with the same name meet at the same step of the curve.
3. No accepted round makes the total squared alignment cost worse, and the last cost that I'm given
   is that of the curve and the alignments that I'm given, over the samples that were aligned.
4. If my recordings disagree about the order of their landmarks, I get their names and no average.
5. I'm told of every sample that's outside the band as I recorded it, and of none that's inside it.
6. A peak or dip that my recordings share keeps its height, however sharp it is and however their
   timing varies. In a channel that's evened out, that's about the evened samples. README.md gives
   the limits.
7. Good input is never refused, and what a failure says about my input is true.
8. The curve and the band have a row for each channel, each with the steps that I asked for.
9. With `even_out` on, recordings that differ only in level and in a positive factor have no slips. At
   the default length, their curve is their point-by-point mean, up to rounding.
10. Every number that I'm given is finite.
11. Judging a recording that a norm was made from gives just the report that it had in the average.
    Saving and loading changes no report.
12. A judged recording's report keeps rules 1, 2, 5, 7 and 10, and its cost is that of its alignment with
    the norm's curve. It counts toward nothing in the norm.
13. Whatever loads as a norm can be judged against without a panic. One that an earlier release saved
    still loads.
14. Apart from the list of those left out, the shape is exactly the one that I'd get from the kept
    recordings alone.
15. In a shape, each recording that I gave either has a report or is listed as left out, never both.
    Each reason is true of that recording.
16. Under any names, one odd recording doesn't cost the curve a clear peak that the other nine have.
    README.md gives the limit.
17. Noise or rounding alone seldom gets a recording called early or late. A clear feature or a landmark
    that's really late is reported. README.md gives the limits.

## Other rules
- `skip_bad` is off by default. It leaves out each recording that has a flaw of its own or the wrong
  number of channels, or the name of an earlier one that's kept. They're listed in the order given,
  each with its position from 0, its name and one of its flaws.
- With `skip_bad` on, the right number of channels is the number that the options describe. If they
  describe none, it's the commonest among the recordings with no flaw of their own, and on a tie that of
  the earliest of those tied. A repeated name isn't a flaw for this count.
- If `skip_bad` would leave no recording, the call is refused just as it is with the option off.
- `even_out` is set for each channel, and is off by default. It shifts and stretches each recording so
  that its lowest and highest samples are at the means of the recordings' lowest and highest. A flat
  recording is left as it is there, and counts toward neither mean.
- The alignments, the curve, the costs and all timing use the evened samples. The spread, the band and
  the excursions use the samples as recorded, over the same alignments.
- Evened samples that differ only by rounding count as equal. That's up to 1e-13 of a recording's
  largest magnitude, and never over a millionth of its range. A judged recording is allowed at least
  the share of its range that the most precise of the norm's was.
- A flat recording's level still counts in the cost, and so in its alignment. But if such levels are all
  that the evened recordings differ in, every offset is 0, however they're aligned.
- A relative size is a recording's range as recorded, over the mean range of those that were averaged,
  flat ones included. It's at most 1e90. If they were all flat in that channel, it's 1 for a flat
  recording and otherwise 1e90.
- A recording needs at least 2 samples, and the same number of channels as the others.
- Values have to be numbers from -1e90 to 1e90, so that no cost overflows. There are no missing
  values. Differences under about 1e-160 square to 0, and so don't guide an alignment.
- An option outside its type's range is the caller's mistake and panics. `Steps.of` and `Amount.of`
  test a number first.
- A recording marks each landmark at most once. Landmarks on one sample conflict with neither order,
  and several may share a step.
- A landmark's step is at its typical time, even if some recordings have it at an end or on another's
  sample. A recording that doesn't mark it counts with the time that its alignment gives.
- A conflict among landmarks rejects the whole call, since nothing says which side is mistaken. With
  `skip_bad` on, that failure names only kept recordings, and doesn't list those left out. One that's
  left out takes no part in a conflict.
- A failure describes one problem. If there are several conflicts, the next shows once it's mended.
- There's one band for all, and each recording that's averaged counts toward it.
- A value on the band's edge is inside it, and an offset of exactly the tolerance is on time.
- A sample that's matched with several steps is outside the band if it's outside at any of them.
- Early and late are shares of a recording's own duration, so one that's slower throughout isn't late.
- A false slip is worse than a missed one, so a feature of under about 8 times the noise isn't timed.
- For timing, noise is how far the recordings differ at a step. That counts in full while it's under
  about 4% of the range, or under twice what their bends from one sample to the next suggest. Any more is
  taken for a difference in level or height. A lone recording, or copies, have only their bends to go by.
- For timing, the channel with the most noise or flicker, as weighted, sets the least move for all.
- Typical timing is the median over the recordings. Every recording is on time at both ends.
- Timing is read at landmarks, and where most recordings move by clearly more than their noise. Across
  a rest, or a feature that's lost in the noise, offsets change evenly from one reading to the next.
- Each recording has one vote in the update, unless the caller asks otherwise. A round can then raise
  the cost, and is rejected and ends the rounds.
- With few steps, a peak keeps its height before its timing, and the cost is lowered even if that
  widens the peak.
- A round never takes a peak below a height that the curve and every recording reach there, even if
  the mean is lower and would cost less. That goes for either kind of vote. Nor does it raise a shared
  peak, while every recording's own top there has just that height. That height on a flank, or at
  another peak nearby, doesn't count.
- Every turn of a lone recording, or of copies, is a shared peak. So with few steps its noise is kept
  and not averaged away.
- For peaks, noise is judged by the median bend from one sample to the next. A recording of under 20
  samples is taken to have none.
- Of equally cheap moves, an alignment takes the one that's closest to even pacing.
- Nothing is random. The order of the recordings affects only rounding, which may settle a near tie.
- A sample's distance at a step is its difference from the curve, as recorded, over that of the band's
  edge on the same side. It's at most 1e90, which any difference counts as if the edge is on the curve.
- A channel's score is the root of the mean, over the steps, of each step's mean squared distance.
  Weights and `votes` play no part. The overall score is the largest of them.
- A norm keeps the options that judging uses: the weights, `even_out`, `max_shift` and
  `timing_tolerance`. The others have already gone into its curve and band.
- A judged recording is evened to the lowest and highest that the norm's recordings were. It's left as it
  is if it's flat there, or if they all were.
- Its timing is read where most of the norm's recordings moved, and at the landmarks that it marks. If
  they differed only in flat levels, and it differs from them in no more, its offsets are 0.
- It may have any name, and mark any of the norm's landmarks. It's refused if it marks another, or has
  two in the opposite order to their steps. Two on one sample, or at one step, conflict with neither
  order. It's refused too for any flaw that averaging refuses, or if its number of channels isn't the
  norm's.
- A norm's text has a version, holds no recording's name, and doesn't grow with their number. Loading
  refuses text with a part that's missing, unknown, out of range or at odds with another, and says why.

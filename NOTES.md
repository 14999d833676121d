# Notes

## Rules that must always hold
A rule about a report holds whether its recording was averaged or judged. With `skip_bad` on, "my
recordings" are those that are kept. README.md gives the limits of rules 6, 14 and 15.

1. An alignment never goes back in time, and leaves out none of my samples and no step of the curve.
2. Landmarks with the same name meet at the same step of the curve.
3. No accepted round makes the total squared alignment cost worse. The last total that I'm given, and
   each report's cost, are those of the curve and the alignments that I'm given, over the samples that
   were aligned.
4. If my recordings disagree about the order of their landmarks, I get their names and no average.
5. I'm told of every sample that's outside the band as I recorded it, and of none that's inside it.
6. A peak or dip that my recordings share keeps its height, however sharp it is and however their
   timing varies. In a channel that's evened out, that's about the evened samples.
7. Good input is never refused, and what a failure says about my input is true.
8. The curve and the band have a row for each channel, each with the steps that I asked for.
9. With `even_out` on, recordings that differ only in level and in a positive factor have no slips. At
   the default length, their curve is their point-by-point mean, up to rounding.
10. Every number that I'm given is finite.
11. A judged recording counts toward nothing in the norm. One that the norm was made from gets just the
    report that it had in the average.
12. Saving and loading a norm changes no report, and one that an earlier release saved still loads.
    Whatever loads can be judged against without a panic.
13. In a shape, each recording that I gave either has a report or is listed as left out for a true
    reason, never both. Apart from that list, the shape is exactly the one that I'd get from the kept
    recordings alone.
14. Under any names, one odd recording doesn't cost the curve a clear peak that the other nine have.
15. Noise or rounding alone seldom gets a recording called early or late. A clear feature or a landmark
    that's really late is reported.

## Other rules
These are the ones that neither SPEC.md nor README.md gives.

### Input and failures
- An option outside its type's range is the caller's mistake and panics. `Steps.of` and `Amount.of`
  test a number first.
- A failure describes one problem. If there are several conflicts, the next shows once it's mended.
  With `skip_bad` on, it doesn't list those that were left out.
- Landmarks on one sample conflict with neither order. Several may share a step, and a judged recording
  may then have those in any order.

### Alignments and peaks
- Of equally cheap moves, an alignment takes the one that's closest to even pacing. Differences under
  about 1e-160 square to 0, and so don't guide it.
- With few steps, a peak keeps its height before its timing, and the cost is lowered even if that
  widens the peak.
- The rounds look after a peak with either kind of vote, even if the mean would cost less. A shared peak
  is held only while every recording's own top there has just its height. That height on a flank, or at
  another peak nearby, doesn't count.
- Every turn of a lone recording, or of copies, is a shared peak. So with few steps its noise is kept
  and not averaged away.

### Noise
- For peaks, noise is judged by the median bend from one sample to the next. A recording of under 20
  samples is taken to have none.
- For timing, a false slip is worse than a missed one. Noise is how far the recordings differ at a step.
  That counts in full while it's under about 4% of the range, or under twice what their bends suggest.
  Any more is taken for a difference in level or height. The channel with the most noise or flicker, as
  weighted, sets the least move for all.

### Timing
- Typical timing is the median over the recordings. Every recording is on time at both ends.
- A recording's timing is read at its landmarks, and where most of those that were averaged move by
  clearly more than their noise. Offsets change evenly from one reading to the next.
- A landmark's step is at its typical time, even if some recordings have it at an end or on another's
  sample. A recording that doesn't mark it counts with the time that its alignment gives.

### Evening out
- Evened samples that differ only by rounding count as equal. That's up to 1e-13 of a recording's
  largest magnitude, and never over a millionth of its range. A judged recording is allowed at least
  the share of its range that the most precise of the norm's was.
- A flat recording's level still counts in the cost, and so in its alignment. But if such levels are all
  that the evened recordings differ in, every offset is 0. That goes too for a judged recording that
  differs from them in no more.

### Reports
- A value on the band's edge is inside it, and an offset of exactly the tolerance is on time.
- Each step counts once in a score, whatever `votes` is.

# Notes

## Open questions
- **Does a conflict among landmarks reject the whole call, or just some recordings?** The whole
  call. Nothing says which side is mistaken, and an average that left some out would look complete.
- **Is a recording late if it's slower throughout?** No. Early and late are measured as a share of a
  recording's own duration, and its overall duration is reported separately.
- **Does every recording have to mark every landmark?** No. Landmarks correspond by name, and a
  recording is held to the ones that it marks.

## Rules that must always hold
1. An alignment never goes back in time, and leaves out none of my samples and no step of the curve.
2. Landmarks with the same name meet at the same step of the curve.
3. No accepted round makes the total squared alignment cost worse, and the last cost that I'm given
   is that of the curve and the alignments that I'm given.
4. If my recordings disagree about the order of their landmarks, I get their names and no average.
5. I'm told of every sample that's outside the band, and of none that's inside it.
6. A peak that my recordings share keeps its height, however their timing varies.

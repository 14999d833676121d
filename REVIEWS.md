# Reviews

## 2027-01-07, at e024887

### What was tried
All of it went through a built caller. It found nothing wrong but what's listed below.
- 60,000 drawn inputs with ties, flat channels, extreme values and every option but `skip_bad`. Each
  norm was saved, loaded and judged against. None panicked, changed a report or gave a number that
  isn't finite.
- 3,000 inputs with flaws under `skip_bad`, against the kept recordings alone and against the option off.
- 6,000 damaged norms, and landmark names with quotes, NUL and emoji.
- 8,000 inputs built from a known shape, pacing and landmarks, and thousands of copies that differ only
  in level, size or which landmarks they mark.
- Recordings that are all on time, with different noise, rounding, lengths and numbers of channels.
- Large inputs: 300,000 samples, 50,000 landmarks, 1,000 channels and a conflict among 10,000 recordings.
  All that were timed took under a second, except for one that no user is likely to have: 50,000
  landmarks on one flat top, in 50 steps, took 58 s.

### Bugs
In each, recordings that are on time are reported as early or late, with the default options. The right
answer is no slips. NOTES.md says that a false slip is worse than a missed one.

"The wave" is 100 samples of `50 * exp(-((at - 25) / 6)^2) + noise * rng.normal()`. So every recording has
its one peak at sample 25, and is at rest from sample 40. The counts are over `random.new(1)` to
`random.new(20)`, with one call of `average` for each.

**1. Readings that are rounded, and whose last digit flickers at rest, get large false slips.**
- Input: ten of the wave with a noise of 0.3, and each sample rounded to a whole number, as from a sensor
  that reads whole degrees.
- Right: no slips, as for the same samples unrounded (0 of 200). The rest holds only noise, and README.md
  says that what's under about 8 times the noise isn't timed. This is no slow drift.
- Seen: 37 of 200 slip, by up to 0.28 of their duration. More recordings don't help: with 200 in each
  call, 605 of 4,000 slip, by up to 0.34. Far more noise does help: at 3, rounded, it's 1 of 200.
  Judged recordings get such slips too.
- By hand: "a", "b" and "c" each have 30 samples, `0 0 10 30 50 30 10` and then zeros, but for a single 1
  at sample 10, 18 and 27 in turn. "a" is reported early by 0.28 over samples 9 to 27, and "c" late by
  0.31 over samples 9 to 28.

**2. A norm of one recording calls nearly every judged recording early or late.**
- Input: `average([one]).norm`, where `one` is the wave with a noise of 0.5, which is 1% of the peak.
  Judge ten more with the same noise.
- Right: no slips. With a norm of two, it's 1 of 200. README.md accepts one recording, and warns only of
  a judged one that's much noisier than the norm's.
- Seen: 192 of 200 slip, by up to 0.21. In 181 of them there's a slip that's wholly in the rest.

**3. Where the largest feature is weak, the noise itself is timed.**
- Input: ten of the wave with a noise of 10, so that the peak is 5 times the noise.
- Right: no slips. README.md and NOTES.md both say that a feature of under about 8 times the noise isn't
  timed.
- Seen: 149 of 200 slip, by up to 0.18. In 124 of them there's a slip that's wholly in the rest. With a
  noise of 5 it's 43 of 200, and with 3 it's none.

**4. A short recording that's only faster or slower throughout gets slips.**
- Input: "a" is `0 6 12 6 0` and "b" is `0 3 6 9 12 9 6 3 0`, which is the same triangle at half the pace.
- Right: no slips. README.md says that being slower throughout shows in `relative_duration`, and isn't a
  slip. It gives no least length for that.
- Seen: "a" is late four times and "b" is early four times, each by 0.0625. With five noiseless copies of
  one bump in about 12 samples, 112 of 300 slip. At about 16 samples it's 9 of 300, and at 30 it's none.

**5. More channels give false slips in a rest.** This one is slight.
- Input: ten recordings with 12 channels, each of which is the wave with its own noise of 0.5.
- Right: no slips, as with one such channel (0 of 200).
- Seen: 11 of 200 slip, by up to 0.09.

### Known gaps, for the owner to decide
README.md or NOTES.md names each of these, and each was tried.
- **One mislabeled stride still refuses the day's call.** With `skip_bad` on, 199 have "up" before "down"
  and one has them swapped. There's no average. This is the open question in NOTES.md.
- **`skip_bad` can leave out nearly everything and succeed.** 200 good recordings that are all named ""
  give the shape of the first alone. So do 199 with two channels and one with one, if the options describe
  one channel: the shape is that one's. Only `left_out` shows it.
- **One stray spike nearly doubles the curve with `even_out` on.** Nine recordings peak at 60, and a tenth
  also has one sample of 600. The curve peaks at 114, and the nine get no excursion. With it off, the peak
  is 60. `skip_bad` doesn't count a spike as a flaw.
- **Too small a `max_shift` loses a peak, and no report shows it.** Three recordings of 30 samples have a
  lone 10 at sample 5, 15 and 25. With `max_shift` 2 the curve's top is 3.3, and there's no slip and no
  excursion.
- **Different resting levels give a wrong rest.** Ten copies of a bump of 60 rest at 0, 2, … 18. Late in
  the curve the rest is 15.9 and not 9, with a band from 13.0 to 18.8, and only two get an excursion.
  `even_out` mends it.
- **A score of 0 can be very late.** A judged recording whose one spike comes 0.69 of its duration late
  scores 0. The slip is reported, but README.md's advice to rank by `score` would put it among the best.

## 2027-01-07, second review, at d9098ca

### What was tried
The first review found false slips. This one looked at the curve's values, at slips that are missed, and
at landmarks that only some recordings mark. All of it went through a built caller, with the noise drawn
in Python, so the counts will differ a little with Stet's `random`. It found nothing wrong but what's below.
- 900 inputs of six known shapes, with known pacing, against the true offsets, peak times and heights.
- 6,000 inputs with one shared peak of 1 to 31 samples, with noisy rests, either kind of vote, 0 to 30
  rounds and up to 1,000 steps. Each kept its height.
- 2,000 inputs with landmarks that all mark. Each was within 1.2 steps of its typical time.
- The same input scaled, negated, shifted, reordered, and with a channel that's flat or has no weight.
- Judging at 20 to 10,000 samples, and judging recordings that are flat, stuck, cut short or doubled.
- Large inputs: 500,000 samples among short recordings, 100,000 steps, 200,000 samples with `max_shift`,
  and 10,000 different landmarks. None took over 4 s.

### Bugs
Each has one channel and the default options. `bump(c, w)` is `exp(-((at - c) / w)^2)` at sample `at`.

**1. One odd recording erases a peak that the other nine have. They're then flagged, and it passes.**
- Input: ten recordings of 101 samples, each with `0.1 * rng.normal()` added to every sample.
  - "a" is `60 * bump(75, 10)`.
  - "b" to "e" are `5 * bump(30, 3) + 50 * bump(75, 10)`.
  - "f" to "j" are `5 * bump(30, 3) + 70 * bump(75, 10)`.
- Right: a peak of about 4.5 at step 30. It's 50 times the noise, and at the same sample in all nine.
  README.md says "A few odd recordings don't cost the curve a feature that nine in ten have."
- Seen: in 53 of 100 draws the peak is gone, and the curve is under 0.3 in all of its first 50 steps. In
  each of those, all nine get an excursion and "a" gets none. Rename "a" to "z", with the same samples, and
  the peak is 4.5 to 4.7 in all 100. It's also kept with `even_out` on, or if the nine mark it.
- It's rarer with other heights. With large peaks drawn as `60 + 12 * rng.normal()` and the small one
  anywhere from sample 20 to 40, the small one is under half its height in 5 of 200.

**2. One recording that sits a little high hides another's real slip.**
- Input: ten recordings of 30 samples, with no noise. Each is 0 but for `20 40 60 40 20` from sample 23,
  and a small peak `5 10 5`. Nine have that peak's top at sample 4, and "late" has it at sample 14. Add 5
  to every sample of one of the nine.
- Right: "late" is late by 0.345, as it is when the 5 isn't added. Its own samples are the same, and its
  alignment still matches sample 14 with the curve's peak at step 4. README.md excuses only a feature of
  under about 8 times the noise, and there's no noise.
- Seen: "late" has no slip and no excursion, every offset is 0, and it scores 0.16. It gets no slip
  either if it's judged against a norm of the other nine. With 200 recordings, one that sits 40 high
  does it. `even_out` mends this input.
- One noisy recording does it too. With 101 samples, peaks of 10 and 60 and a noise of 0.1, a slip of 0.2
  is found in 20 of 20 draws. Give one of the other nine a noise of 10, and it's found in none.

**3. Two nearby peaks aren't averaged if their heights happen to be swapped.**
- Input: "a" is `0 10 0 0 20 0` and "b" is `0 20 0 0 10 0`. Both mark "p" at sample 1 and "q" at sample 4.
- Right: `0 15 0 0 15 0`, at a cost of 100. Neither peak has the same samples in both, so README.md says
  that its height is the mean of what's matched with its step. That's the curve if "b" has 20.001 and
  10.001 instead.
- Seen: the curve is just "a", at a cost of 200, and the ending is `:settled`. Rename "a" to "z", and it's
  just "b". Six copies of "a" and four of "b" give just "a" too. It happens with or without the marks, and
  with marked tops up to 8 samples apart.
- Whole-number readings do this by chance. With two marked peaks 5 samples apart, each of a height drawn
  from 8 to 12, the first isn't the mean in 179 of 1,000 pairs of recordings, and in 23 of 1,000 fives.

**4. A landmark in a rest that few recordings mark moves, and gives them false slips.**
- Input: ten of the first review's wave, with a noise of 0.5. One also marks "beep" at sample 70.
- Right: "beep" is at step 70, and there are no slips. The only recording that marks it has it there, and
  all ten have the same timing. That's the answer with no noise, or if seven or all ten mark it. NOTES.md
  has the others count with the time that their alignment gives, but it also says that time passes evenly
  across a rest, and that a false slip is worse than a missed one.
- Seen: over 20 draws, "beep" is anywhere from step 51 to 83. The one that marks it slips in 11 of them,
  by up to 0.19. If three mark it, all at sample 70, 18 of those 60 slip. A noise of 0.1 does about the same.

### Known gaps, for the owner to decide
Each follows from a rule in README.md or NOTES.md, and each was tried. The wave has a noise of 0.3 here.
- **A perfect recording with fewer samples leaves the band.** Against a norm of ten of the wave, the same
  wave in 50 samples with no noise is outside the band in 20 of 20 draws, by up to 3.3. A sample has to be
  inside at every step that it's matched with. So a stride that's only faster can be called too high or low.
- **One misplaced mark lowers the peak by a sixth.** Ten of the wave all peak at 50, and mark "top". One
  marks it at sample 70 and not 25. The curve peaks at 41.8. Only that one's report shows anything.
- **A recording that does the movement twice scores under 1.** The wave with a second peak of 50 at sample
  70 scores 0.66, though it's 34 above the band. Its excursions show it, but a cutoff of 1 would pass it.
- **A channel that's constant in the norm swamps `score`.** With a second channel of zeros, one judged
  sample of 0.001 there scores 1e89. Ranking by `score` then says nothing about the first channel.
- **Judging can refuse an order that no recording contradicted.** One of the norm's recordings marks only
  "x" at sample 20, and the other only "y" at 23. One with "y" at 21 and "x" at 22 is refused.
- **With whole-number readings, the order of the recordings can show.** Reversing ten strides changed the
  curve in 17 of 500 draws, by up to 1.9 in a range of 55. In one of them it changed which recordings slip.

# Reviews

## 2027-01-07, at e024887

### What was tried
All of it went through a built caller. It found nothing wrong but what's listed below.
- 60,000 drawn inputs with ties, flat channels, extreme values and every option but `skip_bad`. Each
  norm was saved, loaded and judged against. None panicked, changed a report or gave a number that
  isn't finite.
- 3,000 inputs with flaws under `skip_bad`, against the kept recordings alone and against the option off.
- 6,000 damaged norms, and landmark names with quotes, NUL and emoji.
- 8,000 inputs built from a known shape, pacing and landmarks, and thousands of copies that differ only
  in level, size or which landmarks they mark.
- Recordings that are all on time, with different noise, rounding, lengths and numbers of channels.
- Large inputs: 300,000 samples, 50,000 landmarks, 1,000 channels and a conflict among 10,000 recordings.
  All that were timed took under a second, except for one that no user is likely to have: 50,000
  landmarks on one flat top, in 50 steps, took 58 s.

### Bugs
In each, recordings that are on time are reported as early or late, with the default options. The right
answer is no slips. NOTES.md says that a false slip is worse than a missed one.

"The wave" is 100 samples of `50 * exp(-((at - 25) / 6)^2) + noise * rng.normal()`. So every recording has
its one peak at sample 25, and is at rest from sample 40. The counts are over `random.new(1)` to
`random.new(20)`, with one call of `average` for each.

**1. Readings that are rounded, and whose last digit flickers at rest, get large false slips.**
- Input: ten of the wave with a noise of 0.3, and each sample rounded to a whole number, as from a sensor
  that reads whole degrees.
- Right: no slips, as for the same samples unrounded (0 of 200). The rest holds only noise, and README.md
  says that what's under about 8 times the noise isn't timed. This is no slow drift.
- Seen: 37 of 200 slip, by up to 0.28 of their duration. More recordings don't help: with 200 in each
  call, 605 of 4,000 slip, by up to 0.34. Far more noise does help: at 3, rounded, it's 1 of 200.
  Judged recordings get such slips too.
- By hand: "a", "b" and "c" each have 30 samples, `0 0 10 30 50 30 10` and then zeros, but for a single 1
  at sample 10, 18 and 27 in turn. "a" is reported early by 0.28 over samples 9 to 27, and "c" late by
  0.31 over samples 9 to 28.

**2. A norm of one recording calls nearly every judged recording early or late.**
- Input: `average([one]).norm`, where `one` is the wave with a noise of 0.5, which is 1% of the peak.
  Judge ten more with the same noise.
- Right: no slips. With a norm of two, it's 1 of 200. README.md accepts one recording, and warns only of
  a judged one that's much noisier than the norm's.
- Seen: 192 of 200 slip, by up to 0.21. In 181 of them there's a slip that's wholly in the rest.

**3. Where the largest feature is weak, the noise itself is timed.**
- Input: ten of the wave with a noise of 10, so that the peak is 5 times the noise.
- Right: no slips. README.md and NOTES.md both say that a feature of under about 8 times the noise isn't
  timed.
- Seen: 149 of 200 slip, by up to 0.18. In 124 of them there's a slip that's wholly in the rest. With a
  noise of 5 it's 43 of 200, and with 3 it's none.

**4. A short recording that's only faster or slower throughout gets slips.**
- Input: "a" is `0 6 12 6 0` and "b" is `0 3 6 9 12 9 6 3 0`, which is the same triangle at half the pace.
- Right: no slips. README.md says that being slower throughout shows in `relative_duration`, and isn't a
  slip. It gives no least length for that.
- Seen: "a" is late four times and "b" is early four times, each by 0.0625. With five noiseless copies of
  one bump in about 12 samples, 112 of 300 slip. At about 16 samples it's 9 of 300, and at 30 it's none.

**5. More channels give false slips in a rest.** This one is slight.
- Input: ten recordings with 12 channels, each of which is the wave with its own noise of 0.5.
- Right: no slips, as with one such channel (0 of 200).
- Seen: 11 of 200 slip, by up to 0.09.

### Known gaps, for the owner to decide
README.md or NOTES.md names each of these, and each was tried.
- **One mislabeled stride still refuses the day's call.** With `skip_bad` on, 199 have "up" before "down"
  and one has them swapped. There's no average. This is the open question in NOTES.md.
- **`skip_bad` can leave out nearly everything and succeed.** 200 good recordings that are all named ""
  give the shape of the first alone. So do 199 with two channels and one with one, if the options describe
  one channel: the shape is that one's. Only `left_out` shows it.
- **One stray spike nearly doubles the curve with `even_out` on.** Nine recordings peak at 60, and a tenth
  also has one sample of 600. The curve peaks at 114, and the nine get no excursion. With it off, the peak
  is 60. `skip_bad` doesn't count a spike as a flaw.
- **Too small a `max_shift` loses a peak, and no report shows it.** Three recordings of 30 samples have a
  lone 10 at sample 5, 15 and 25. With `max_shift` 2 the curve's top is 3.3, and there's no slip and no
  excursion.
- **Different resting levels give a wrong rest.** Ten copies of a bump of 60 rest at 0, 2, … 18. Late in
  the curve the rest is 15.9 and not 9, with a band from 13.0 to 18.8, and only two get an excursion.
  `even_out` mends it.
- **A score of 0 can be very late.** A judged recording whose one spike comes 0.69 of its duration late
  scores 0. The slip is reported, but README.md's advice to rank by `score` would put it among the best.

// Averages and judges large inputs in a built program, checks the results, and prints how long each
// took.

import random
import typicalshape { ChannelOptions, Landmark, Norm, Options, Recording, Shape, average }

data WrongResult { case: Text }

// A noisy wave whose length and pacing vary, with a landmark at each of its first few crests.
fn wave(number: Int, length: Size, channels: Size, crests: Size, marked: Size) -> Recording {
  var rng = random.new(number)
  size = length * (90 + rng.below(21)) / 100
  delay = 0.1 * (rng.float() - 0.5)
  phases = List.filled_by(size, at => {
    time = F64(at) / F64(size - 1)
    F64(crests) * (time - delay * time * (1.0 - time))
  })

  Recording {
    name: "{number}",
    channels: List.filled_by(channels, _ => {
      phases.map(phase => -(360.0 * phase).to_radians().cos() + 0.02 * rng.normal())
    }),
    landmarks: List.filled_by(marked, crest => Landmark {
      name: "crest {crest}",
      sample: phases.partition_point(phase => phase < F64(crest) + 0.5),
    }),
  }
}

fn run(case: Str, recordings: [Recording], options: Options = Options {}) {
  start = Clock.monotonic()
  shape = average(recordings, options)
  Console.print("{case}: {shape.costs.size - 1} rounds in {Clock.monotonic() - start}")

  // The crests keep their height, and the recordings differ from the curve by little but noise.
  top = shape.curve[0].max() else panic("a curve has steps")
  if not top.is_near(1.0, 0.1) or shape.band.spread[0].any(spread => spread > 0.2) {
    fail WrongResult { case }
  }

  // Once it's saved and loaded, the norm gives each recording the report that it had.
  averaged = Clock.monotonic()
  text = shape.norm.text()
  norm = Norm.load(text)
  loaded = Clock.monotonic()
  if recordings.map(recording => norm.judge(recording)) != shape.reports {
    fail WrongResult { case }
  }

  judging = (Clock.monotonic() - loaded) / recordings.size
  Console.print(
    "  {text.size} bytes saved and loaded in {loaded - averaged}, {judging} to judge one"
  )
}

fn check_text_size(options: Options) {
  sizes = [10, 1_000].map(count => {
    average(List.filled_by(count, at => wave(at, 200, 1, 3, 0)), options).norm.text().size
  })

  if sizes[1] >= 2 * sizes[0] { fail WrongResult { case: "texts of {sizes} bytes" } }
}

fn judge_a_long_one() {
  norm = average(List.filled_by(10, at => wave(at, 200, 1, 3, 0))).norm
  (recording, start) = (wave(10, 1_000_000, 1, 3, 0), Clock.monotonic())
  report = norm.judge(recording)
  Console.print("1,000,000 samples against 200 steps: judged in {Clock.monotonic() - start}")
  if report.score > 1.0 or not report.slips.is_empty() { fail WrongResult { case: "a long one" } }
}

// One in five is broken, and there are too many to compare each with all the others.
fn skip_among_many() {
  var recordings = List.filled_by(100_000, at => wave(at, 20, 1, 1, 0)), good = List<Recording>()
  for at, edit recording in recordings {
    match at % 20 {
      0 => recording.channels.push(List.filled(recording.channels[0].size, 0.0))
      5 => recording.channels[0][at % 17] = F64.nan()
      10 => recording.channels[0].truncate(1)
      15 => recording.name = "1"
      else => good.push(recording)
    }
  }

  (options, start) = (Options { max_rounds: 2 }, Clock.monotonic())
  shape = average(recordings, Options { ..options, skip_bad: true })
  Console.print("100,000 of 20 samples, a fifth left out: {Clock.monotonic() - start}")
  if shape.left_out.map(it => Int(it.position)) != List.filled_by(20_000, at => 5 * at)
      or shape != Shape { ..average(good, options), left_out: shape.left_out } {
    fail WrongResult { case: "a fifth left out" }
  }
}

fn main() {
  run("1,000 of 200 samples", List.filled_by(1_000, at => wave(at, 200, 1, 3, 0)))
  run("50 of 1,000 samples, 3 channels", List.filled_by(50, at => wave(at, 1_000, 3, 3, 0)))
  run("4 of 5,000 samples", List.filled_by(4, at => wave(at, 5_000, 1, 3, 0)))
  run(
    "4 of 100,000 samples, 1,000 landmarks",
    List.filled_by(4, at => wave(at, 100_000, 1, 1_000, 1_000)),
  )
  run(
    "4 of 20,000 samples, max_shift 500",
    List.filled_by(4, at => wave(at, 20_000, 1, 3, 0)),
    Options { max_shift: 500 },
  )

  evening = Options { channels: [ChannelOptions { even_out: true }] }
  run("1,000 of 200 samples, evened", List.filled_by(1_000, at => wave(at, 200, 1, 3, 0)), evening)
  run(
    "4 of 100,000 samples, 1,000 landmarks, evened",
    List.filled_by(4, at => wave(at, 100_000, 1, 1_000, 1_000)),
    evening,
  )

  // Copies share every turn of their noise, which is far more peaks than these steps can hold.
  original = wave(0, 100_000, 1, 1_000, 1_000)
  run(
    "4 copies of 100,000 samples in 30,000 steps",
    List.filled_by(4, at => Recording { ..original, name: "{at}" }),
    Options { steps: 30_000 },
  )

  check_text_size(Options {})
  check_text_size(evening)
  judge_a_long_one()
  skip_among_many()
}

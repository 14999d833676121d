import bytes { Bytes }
import json { Json }
import random
import typicalshape { ChannelOptions, Landmark, Norm, Options, Recording, Shape, average }
import ./generators { average_and_judge, random_input, stranger }
import ./helpers { evening, is_finite, marked, single, twice }

// Has every kind of part, with channels that are evened, flat and as recorded.
fn shape_with_every_part() -> Shape {
  recordings = [1.0, 3.0].map(size => Recording {
    name: "patient {size}",
    channels: [[0.0, size, 0.0], [size, size, size], [0.0, 10.0, 20.0]],
    landmarks: [Landmark { name: "top", sample: 1 }],
  })

  channels = evening(2).channels + [ChannelOptions { weight: 0.5 }]
  average(recordings, Options { channels, max_shift: 1 })
}

fn refusal(text: Str) -> Text {
  _ = Norm.load(text) catch reason { return "{reason}" }
  "accepted"
}

// Callers keep texts like this one, so it has to go on loading.
const version_1: Text = `{"version":1,"curve":[[0,2,0],[2,2,2],[0,10,20]],`
  + `"band":{"spread":[[0,1,0],[1,1,1],[0,0,0]],"low":[[-0.1,0,-0.1],[0,0,0],[-1,9,19]],`
  + `"high":[[0.1,4,0.1],[4,4,4],[1,11,21]]},"times":[0,0.5,1],"landmarks":{"top":1},`
  + `"weights":[1,1,0.5],"max_shift":1,"timing_tolerance":0.05,`
  + `"evenings":[{"toward":{"extent":{"low":0,"high":2},"shares":[0,1,0],"blur":1e-13}},`
  + `"all_flat","off"],"pattern":{"series":{"channels":[[0,2,0],[1,1,1],[0,10,20]],"length":3},`
  + `"anchors":[{"sample":1,"step":1}]},"moving_steps":[1,2],"median_duration":2,`
  + `"ranges":{"count":2,"totals":[4,0,40]}}`

fn refusal_with(part: Str, replacement: Str) -> Text {
  refusal(version_1.replace(part, replacement))
}

test "a norm is saved with a version, and without the recordings' names" {
  norm = shape_with_every_part().norm
  expect norm.text() == version_1 and not version_1.contains("patient")
  expect Norm.load(version_1) == norm and Norm.load(json.pretty(version_1) + "\n") == norm
}

test "saving and loading changes no report" (seed: u32) {
  var rng = random.new(seed)
  var (recordings, options) = random_input(edit rng)
  shape = average_and_judge(edit rng, edit recordings, options)
  loaded = Norm.load(shape.norm.text())
  expect loaded == shape.norm and loaded.text() == shape.norm.text()
  expect recordings.map(recording => loaded.judge(recording)) == shape.reports
}

test "landmarks keep their names and their order" {
  names: List<Text> = ["z", "", `"quoted" \ é`, "two\nlines", "a"]
  marks = List.filled_by(names.size, at => (names[at][..], at))
  norm = average(twice(marked("", [0.0, 1.0, 2.0, 3.0, 4.0], marks))).norm
  expect Norm.load(norm.text()).landmarks.keys() == names
}

test "a norm of the largest values and options loads" {
  recordings = List.filled_by(each(1..30), at => Recording {
    name: "{at}",
    channels: [[-1e90, 1e90, -1e90], List.filled(3, if at % 2 == 0 { 1e90 } else { -1e90 })],
  })

  channels = List.filled(2, ChannelOptions { weight: 1e90, even_out: true })
  options = Options { channels, band_width: 1e90, timing_tolerance: 1e90, max_shift: 1 << 56 }
  norm = average(recordings, options).norm
  expect Norm.load(norm.text()) == norm
}

data Visit is Json, Bytes { shape: Shape }

test "a shape can be part of a caller's own JSON" {
  visit = Visit { shape: shape_with_every_part() }
  expect json.decode<Visit>(json.encode(visit)) == visit
}

test "so can the list of those left out, and in bytes too" {
  recordings = [single("a", [0.0, 1.0]), single("stub", [7.0]), single("gap", [0.0, F64.nan()])]
  visit = Visit { shape: average(recordings, Options { skip_bad: true }) }
  expect json.decode<Visit>(json.encode(visit)) == visit
  expect bytes.try_decode<Visit>(bytes.encode(visit)) == visit
}

test "a shape's JSON from before there was such a list still reads" {
  visit = Visit { shape: shape_with_every_part() }
  older = json.encode(visit).replace(`,"left_out":[]`, "")
  expect not older.contains("left_out") and json.decode<Visit>(older) == visit
}

test "text that's cut short, or goes on too long, is refused" {
  expect refusal("") == "the text isn't a whole norm: must be JSON, but is empty"
  expect refusal(version_1[..version_1.size / 2])
    == "the text isn't a whole norm: must be JSON, but ends too soon"
  for size in 0..version_1.size { expect Norm.load(version_1[..size]) fails :unreadable(_) }
  expect Norm.load(version_1 + version_1) fails :unreadable(_)
}

test "an unknown version is refused, whatever else it has" {
  reason = "the norm is of version 2, but only version 1 is known"
  expect refusal_with(`"version":1`, `"version":2`) == reason
  expect refusal(`{"version":2,"model":[]}`) == reason
}

test "a part that's missing, unknown or repeated is refused" {
  for part in json.parse(version_1).root().entries() {
    var tree = json.parse(version_1).tree()
    _ = tree.remove(part.name)
    expect Norm.load(tree.json()) fails :unreadable(_)
  }

  expect refusal_with(`"top":1`, `"top":1,"top":2`).starts_with("the text isn't a whole norm")
  expect refusal_with(`"times"`, `"tempo":1,"times"`).starts_with("the text isn't a whole norm")
}

test "a band with a step too few, or a landmark past the last step, is refused" {
  expect refusal_with("[1,11,21]", "[1,11]")
    == "the norm isn't consistent: its band and its curve differ in size"
  expect refusal_with(`"top":1`, `"top":3`)
    == `the norm isn't consistent: the landmark "top" is past its last step`
}

test "any other part that doesn't fit is refused, with its own reason" {
  (part, replacement, reason) = each(
    ("[[0,2,0],[2,2,2],[0,10,20]]", "[]", "no channels"),
    ("[0,0.5,1]", "[0,1]", "differ in length"),
    ("[0,0.5,1]", "[0,0.5,2]", "from 0 to 1"),
    ("[0,0.5,1]", "[0,1.5,1]", "go back"),
    ("[0,0.5,1]", `[0,"NaN",1]`, "times[1]"),
    ("[2,2,2]", "[2,2,1e200]", "curve is out of range"),
    ("[4,4,4]", "[4,1,4]", "outside its band"),
    ("[-1,9,19]", "[-1,11,19]", "outside its band"),
    (`"spread":[[0`, `"spread":[[-1`, "spread is negative"),
    ("[1,1,0.5]", "[1,1]", "one weight"),
    ("[1,1,0.5]", "[1,1,-1]", "option"),
    (`,"off"`, "", "for each channel"),
    (`"off"`, `"all_flat"`, "flat"),
    (`"shares":[0,1,0]`, `"shares":[0,0.5,0]`, "shares"),
    (`"high":2`, `"high":1e200`, "extent"),
    (`"step":1`, `"step":3`, "pattern"),
    ("[1,2]", "[0,2]", "outside its steps"),
    ("[1,2]", "[2,1]", "out of order"),
    (`"median_duration":2`, `"median_duration":0`, "duration"),
    (`"count":2`, `"count":0`, "no recordings"),
    ("[4,0,40]", "[4,0,-40]", "range is negative"),
  )

  expect refusal_with(part, replacement).contains(reason)
}

// Changes a number, or drops or repeats what's between two commas. Every part is as likely to be
// hit.
fn damaged(edit rng: random.Rng, text: Str) -> Text {
  var parts = text.split(':').map(part => copy part)
  edit part = parts[rng.below(parts.size)]
  var items = part.split(',').map(item => copy item)
  at = rng.below(items.size)
  number = items[at].trim_chars(ascii_set("[]}"))
  if number.to_float() is not none and rng.chance(0.8) {
    others = [
      "0",
      "-0.0",
      "1",
      "-1",
      "2",
      "7",
      "5e-324",
      "2e90",
      "-2e90",
      "1.7e308",
      "-1.7e308",
      "{1 << 56}",
    ]
    items[at] = items[at].replace(number, others[rng.below(others.size)])
  } else if rng.chance(0.5) {
    _ = items.remove(at)
  } else {
    items.insert(at, items[at])
  }

  part = items.join(",")
  parts.join(":")
}

test "a damaged norm is refused, or else judges with finite results" {
  var rng = random.new(1), loaded = 0
  for _ in 0..100 {
    (recordings, options) = random_input(edit rng)
    text = average(recordings, options).norm.text()
    for _ in 0..40 {
      norm = Norm.load(damaged(edit rng, text)) catch _ { continue }
      loaded += 1
      expect is_finite(norm.judge(stranger(edit rng, norm)))
    }
  }

  expect loaded > 200
}

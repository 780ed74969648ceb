import ./sketches { opening, sketch, usual }
import ./window { Tolerance }

fn outcome_of(marks: Str) -> Outcome { analyze(sketch(marks), sketches.settings).outcome }

test "steady cycles give their mean power over a day" {
  // Four minutes at 100 W and six at 2 W average 41.2 W, which is 988.8 Wh a day.
  expect outcome_of("{opening}{usual.repeat(4)}") == :measured(Measurement {
    window: Window { first: 0, last: 2 },
    span: sketches.span(6, 36),
    kwh_per_day: 0.989,
  })
}

test "a log without enough steady cycles isn't measured" {
  expect outcome_of("{opening}{usual}####..........{usual}")
    == :too_short(Window { first: 1, last: 1 })
  expect outcome_of("{opening}####...D..{usual}") == :no_clean_cycle
  expect outcome_of(each(".", "#", "^", "?").repeat(each(2, 100))) == :no_clean_cycle
}

// Limits that anything meets, so that only a disturbance can keep a cycle out.
const anything = Tolerance { power: 100_000, temperature: 500 }

const lax = Settings {
  ..sketches.settings,
  limits: Limits { min_cycles: 1, min_length: 0s, spread: anything, drift: anything },
}

test "a hole in a defrost doesn't let its recovery into the window" {
  log = sketch("...{usual}{each("^^^^^^^^^", "^^^???^^^", "^^^^_^^^^")}...{usual.repeat(4)}")
  :measured(Measurement { span, .. }) = analyze(log, lax).outcome else panic("there's a window")
  expect (log.readings[span.first].time, log.readings[span.end].time) == (35m, 55m)
}

test "a hole at the end of a long run doesn't end the recovery" {
  long = "######...."
  log = sketch("...{usual}^^^^^...{long}####{each("??", "__")}....{long}{usual.repeat(6)}")
  :measured(Measurement { span, .. }) = analyze(log, lax).outcome else panic("there's a window")
  expect (log.readings[span.first].time, log.readings[span.end].time) == (51m, 101m)
}

table HardCycle | marks: Str {
  long          | "######...."
  longer        | "#########....."
  strong        | "++++......"
}

type Position = Int where 0 <= it < 60

data Hole { at: Position, minutes: Minutes, loses_rows: Bool }

test "wherever data is missing in a recovery, none of it is measured" (
  hard: [HardCycle; 3],
  holes: List<Hole>,
) {
  // If the next row is lost, the shorter defrost is only a possible one.
  before = "...{usual}{each("^^^^^", "^^^^^^")}"
  var recovery = "...{hard.map(cycle => cycle.marks).join("")}".into_bytes()
  for hole in holes.first_items(3) {
    first = hole.at % recovery.size
    for at in first..min(first + hole.minutes, recovery.size) {
      recovery[at] = if hole.loses_rows { '_' } else { '?' }
    }
  }

  log = sketch("{before}{recovery.utf8_lossy()}{usual.repeat(8)}")
  :measured(Measurement { span, .. }) = analyze(log, lax).outcome else panic("there's a window")

  // A hole can cost the first usual cycle too, but no more.
  recovered = 1m * (before.size + recovery.size)
  expect recovered <= log.readings[span.first].time <= recovered + 10m
}

type Sight = Int where 0 <= it <= 2

test "however much of a defrost is hidden, the window begins where its recovery ends" (
  minutes: [Sight; 5],
  hard: [HardCycle; 2],
) {
  heating = minutes.map(minute => ["^", "?", "_"][minute]).join("")
  before = each("...{usual}{heating}", "{heating.replace("_", "")}", "")
  recovery = "{each("", "...")}{hard.map(cycle => cycle.marks).join("")}"
  log = sketch("{before}{recovery}{usual.repeat(6)}")
  :measured(Measurement { span, .. }) = analyze(log, lax).outcome else panic("there's a window")
  expect log.readings[span.first].time == 1m * (before.size + recovery.size)
}

table Piece | marks: Str     | is_clean: Bool {
  plain     | usual          | true
  spiked    | "####..^..."   | true
  blipped   | "####..##.."   | true
  inrush    | "^###......"   | true
  defrosted | "####^^^^^..." | false
  opened    | "####..D..."   | false
  warmed    | "####..w..."   | false
  unlogged  | "####.._..."   | false
  unpowered | "####..?..."   | false
  unprobed  | "####..t..."   | false
}

test "the window is the longest series of undisturbed pieces" (pieces: List<Piece>) {
  var expected: (Duration, Duration)? = none, from = 6m, now = 6m, longest = 0s
  for at, piece in pieces {
    now += 1m * piece.marks.size
    if not piece.is_clean or (at > 0 and pieces[at - 1] is :defrosted) {
      from = now
    } else if now - from >= longest {
      (expected, longest) = ((from, now), now - from)
    }
  }

  log = sketch("{opening}{pieces.map(piece => piece.marks).join("")}{usual}")
  found = analyze(log, lax)
  expect found.cycles.size == pieces.size
  if found.outcome is :measured(Measurement { span, .. }) {
    expect expected == (log.readings[span.first].time, log.readings[span.end].time)
  } else {
    expect expected is none
  }
}

type Mark = Int where 0 <= it < 16
type Minutes = Int where 1 <= it <= 7

test "whatever the log, a window lies between starts and is undisturbed" (
  repeats: List<(Mark, Minutes)>,
) {
  var marks = "{each("...", opening)}"
  for (mark, minutes) in repeats { marks += ".#.#.#.#.#+^?tD."[mark..mark + 1].repeat(minutes) }
  :measured(Measurement { span, .. }) = analyze(sketch(marks), lax).outcome else return
  inside = marks[span.first..span.end + 1]
  expect not ["?", "t", "D", "^^^^^"].any(bad => inside.contains(bad))
  for edge in [span.first, span.end] {
    expect marks[edge - 1] is '.' | '^' | 't' | 'D'
    expect marks[edge..edge + 3].bytes.all(mark => mark is '#' | '+' | '^')
  }
}

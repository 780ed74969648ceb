import ./sketches { sketch }

fn seen(marks: Str) -> Activity { recognize(sketch(marks), sketches.signature, 90s) }

test "a start is where the compressor comes on after a rest" {
  expect seen("...####...####...").starts() == [3, 10]
  expect seen(".......").starts() == []
}

test "a run that opens the log has no start" { expect seen("####...####.").starts() == [7] }

test "a run has to be seen for the whole of min_run" {
  expect seen("...##...").starts() == []
  expect seen("...###..").starts() == [3]
}

test "a spike is no start, whatever its height" {
  spike = each("#", "##", "^", "^^^^", "#^^^#")
  activity = seen("...{spike}...")
  expect activity.starts() == [] and activity.defrosts == []
  expect activity.spikes == [sketches.span(3, 3 + spike.size)]
}

test "a piece of a run is no spike" { expect seen("##...##?##...##^^^^^...##").spikes == [] }

test "a train of spikes is no start" { expect seen("...##.##.##.##...").starts() == [] }

test "one high reading is no start, even in a slow log" {
  expect recognize(sketch("...#...##..", step: 10m), sketches.signature, 15m).starts() == [7]
}

test "a spike at any minute adds no cycle and loses none" {
  marks = "......######......######......"
  at = each(0..30)
  expect seen("{marks[..at]}{each("#", "^")}{marks[at + 1..]}").starts().size == 2
}

test "inrush is part of the run" {
  activity = seen("...^####...")
  expect activity.starts() == [3] and activity.spikes == []
}

test "a surge in the middle of a run is a spike" {
  activity = seen("...##^###...")
  expect activity.starts() == [3] and activity.spikes == [sketches.span(5, 6)]
}

test "a dropout doesn't split a run" {
  expect seen("...####{each(".", "..", ".#.", "?", "___")}####...").starts() == [3]
}

test "a rest adds up on both sides of a spike" {
  expect seen("...####..##..####.").starts() == [3, 13]
  expect seen("...####..##.####.").starts() == [3]
}

test "a start that missing data hides isn't guessed" {
  expect seen("....?####...####.").starts() == [12]
  expect seen("...._####...####.").starts() == [11]  // With a row lost, minute 12 is reading 11.
}

test "heating that lasts is a defrost, and not a cycle" {
  activity = seen("...{each("^^^^^", "^^.^^")}...####.")
  expect activity.defrosts == [sketches.span(3, 8)]
  expect activity.starts() == [11] and activity.spikes == []
}

test "the compressor can hand over straight to the heater and back" {
  expect seen("...####^^^^^####.").starts() == [3, 12]
}

test "a heater that's off for min_rest begins another spell" {
  expect seen("...^^^..^^^...").defrosts == []
  expect seen("...^^^^^..^^^^^.").defrosts == [sketches.span(3, 8), sketches.span(10, 15)]
}

test "missing data doesn't split a defrost, but a rest that was seen does" {
  expect seen("...^^^???^^^...").defrosts == [sketches.span(3, 12)]
  expect seen("...^^^^_^^^^...").defrosts == [sketches.span(3, 11)]
  expect seen("...^^^.???.^^^...").defrosts == []
}

// These count steps of 10 s, so a pause is always briefer than min_rest.
type PulseSteps = Int where 1 <= it <= 5
type PauseSteps = Int where 1 <= it <= 11

test "a train is a defrost if it's long and on for long, and otherwise only spikes" (
  pulses: List<(PulseSteps, PauseSteps)>,
) {
  load = each("#", ".")
  train = pulses
    .map(((on, off)) => "^".repeat(on) + load.repeat(off))
    .join("")
    .trim_chars(ascii_set("#."))
  (rest, run) = (".".repeat(20), "#".repeat(20))
  log = sketch("{rest}{run}{load}{train}{rest}{run}.", step: 10s)
  activity = recognize(log, sketches.signature, 15s)
  if 10s * train.size >= 5m and 10s * train.count("^") >= 150s {
    expect activity.defrosts == [sketches.span(41, 41 + train.size)] and activity.spikes == []
  } else {
    expect activity.defrosts == [] and activity.spikes.size == pulses.size
  }

  expect activity.starts() == [20, 61 + train.size]
}

fn pulsed(marks: Str) -> Activity { recognize(sketch(marks, step: 30s), sketches.signature, 45s) }

test "unknown power counts towards the time that a heater is on" {
  expect pulsed(".^...^...^...^.").defrosts == []
  expect pulsed(".^...^.?.^...^.").defrosts == [sketches.span(1, 14)]
  expect pulsed(".^...^._.^...^.").defrosts == [sketches.span(1, 13)]
}

test "the last surge of a train that falls short can be inrush" {
  activity = pulsed("......^...^...^...^######.")
  expect activity.starts() == [18] and activity.spikes.size == 3
}

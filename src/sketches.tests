// Builds small logs for tests, from a sketch that has one character for each minute:
//
//   .  idle, 2 W             #  compressor, 100 W       +  compressor working hard, 140 W
//   ^  heater level, 300 W   ?  the power is missing    _  the whole row is missing
//   t  idle, with a shelf missing      D  idle, with the door switch open
//   w  idle, with the shelf 3 degrees warmer
import ./analysis { Settings }
import ./disturbances { Sensitivity }
import ./logs { Celsius, Reading, Span, TestLog, Watts }
import ./power { Signature }
import ./share { Method, Share }
import ./window { Limits, Tolerance }

// A run that's under way, and a rest. A usual run after this ends the log's opening recovery.
pub const opening = "###..."

pub const signature = Signature {
  compressor_power: 30,
  heater_power: 150,
  min_run: 2m,
  min_rest: 2m,
  min_defrost: 5m,
}

pub const sensitivity = Sensitivity {
  max_step: 90s,
  door_rise: 1,
  door_time: 2m,
  recovery_margin: 20,
}

pub const settings = Settings {
  signature,
  sensitivity,
  limits: Limits {
    min_cycles: 2,
    min_length: 10m,
    spread: Tolerance { power: 5, temperature: 0.5 },
    drift: Tolerance { power: 2, temperature: 0.2 },
  },
}

// A cycle of ten minutes at 41.2 W, and two of them, which make a side.
pub const usual = "####......"
pub const side: Text = usual.repeat(2)

// A cycle that ends in a defrost, and its recovery. They take 30 minutes, and 1,294 W·min extra.
pub const defrosted = "{usual}^^^^^...######......"

pub fn with_defrosts(method: Method = Method { settle_time: 6h }) -> Settings {
  Settings { ..settings, with_defrosts: method }
}

pub fn share_of(log: TestLog, method: Method = Method { settle_time: 6h }) -> Share {
  analysis.analyze(log, with_defrosts(method)).defrost_share else panic("there's a window")
}

table sketched_power(mark: u8) -> Watts? {
  '#'  => 100
  '+'  => 140
  '^'  => 300
  '?'  => none
  else => 2
}

table sketched_shelf(mark: u8) -> Celsius? {
  't'  => none
  'w'  => 7
  else => 4
}

pub fn sketch(marks: Str, step: Duration = 1m) -> TestLog {
  var readings = List<Reading>()
  for at, mark in marks.bytes {
    if mark == '_' { continue }
    readings.push(Reading {
      line: readings.size + 2,
      time: step * at,
      power: sketched_power(mark),
      shelves: [sketched_shelf(mark)],
      is_door_open: mark == 'D',
    })
  }

  TestLog { shelf_names: ["top"], readings }
}

pub fn span(first: Size, end: Size) -> Span { Span { first, end } }

// A sketch as a logger would save it.
pub fn sketch_csv(marks: Str) -> Text {
  var out = "time,power,top,door\n"
  for reading in sketch(marks).readings {
    watts = reading.power.map(value => "{value}") else ""
    degrees = reading.shelves[0].map(value => "{value}") else ""
    door = if reading.is_door_open == true { 1 } else { 0 }
    out += "{reading.time.seconds()},{watts},{degrees},{door}\n"
  }

  out
}

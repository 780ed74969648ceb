// Builds small logs for tests, from a sketch that has one mark for each step. A step is a minute
// unless the test says otherwise, and a Cabinet gives the watts and the degrees.
//
//   .  idle                      D  idle, with the door switch open
//   #  compressor                w  idle, with the shelves 3 K warmer
//   +  compressor working hard   H  heater, with the shelves 0.8 K warmer
//   ^  heater, or a surge        h  idle, with the shelves 0.8 K warmer
//   ?  the power is missing      R  compressor, with the shelves 0.4 K warmer
//   _  the row is missing        t  idle, with the shelves missing
//
// For any other value, a test edits the log's readings.
import ./analysis { Settings }
import ./disturbances { Sensitivity }
import ./logs { Celsius, Reading, Span, TestLog, Watts }
import ./power { Signature }
import ./rounding { Thousandths }
import ./share { Method, Share }
import ./window { Limits, Tolerance }

pub data Cabinet {
  idle: Watts = 2,
  compressor: Watts = 100,
  working_hard: Watts = 140,
  heater: Watts = 300,
  shelves: List<(Text, Celsius)> = [("top", 4)],
}

// The cabinet in the examples that the lab gave. Its usual cycle averages 37.2 W.
pub const lab = Cabinet { compressor: 90, working_hard: 91, heater: 200, shelves: [("shelf", 4)] }

// A run that's under way, and a rest. A usual run after this ends the log's opening recovery.
pub const opening = "###..."

pub const signature = Signature {
  compressor_power: 30,
  heater_power: 150,
  min_run: 2m,
  min_rest: 2m,
  min_defrost: 5m,
}

pub const sensitivity = Sensitivity {
  max_step: 90s,
  door_rise: 1,
  door_time: 2m,
  recovery_margin: 20,
}

pub const settings = Settings {
  signature,
  sensitivity,
  limits: Limits {
    min_cycles: 2,
    min_length: 10m,
    spread: Tolerance { power: 5, temperature: 0.5 },
    drift: Tolerance { power: 2, temperature: 0.2 },
  },
}

// A cycle of ten minutes, which averages 41.2 W by default. Two of them make a side.
pub const usual = "####......"
pub const side: Text = usual.repeat(2)

// A defrost and its recovery, which take 20 minutes. Only the second warms the shelves.
pub const cold_defrost = "^^^^^...######......"
pub const warm_defrost = "HHHHHhhhRRRRRR......"

// A cycle that ends in a defrost, and its recovery. They take 30 minutes, and 1,294 W·min extra.
pub const defrosted = "{usual}{cold_defrost}"

pub fn with_defrosts(method: Method = Method { settle_time: 6h }) -> Settings {
  Settings { ..settings, with_defrosts: method }
}

pub fn share_of(log: TestLog, method: Method = Method { settle_time: 6h }) -> Share {
  analysis.analyze(log, with_defrosts(method)).defrost_share else panic("there's a window")
}

// A mark's power, and how much warmer than usual the shelves are.
fn Cabinet.cells(self, mark: u8) -> (Watts?, Thousandths?) {
  match mark {
    '.' | 'D' => (@idle, 0)
    '#' => (@compressor, 0)
    '+' => (@working_hard, 0)
    '^' => (@heater, 0)
    '?' => (none, 0)
    't' => (@idle, none)
    'w' => (@idle, 3)
    'H' => (@heater, 0.8)
    'h' => (@idle, 0.8)
    'R' => (@compressor, 0.4)
    else => panic("a sketch has only the marks in the key")
  }
}

pub fn sketch(marks: Str, step: Duration = 1m, cabinet: Cabinet = Cabinet {}) -> TestLog {
  var readings = List<Reading>()
  for at, mark in marks.bytes {
    if mark == '_' { continue }
    (watts, warmth) = cabinet.cells(mark)
    readings.push(Reading {
      line: readings.size + 2,
      time: step * at,
      power: watts,
      shelves: cabinet.shelves.map(((_, degrees)) => warmth.map(rise => Celsius(degrees + rise))),
      is_door_open: mark == 'D',
    })
  }

  TestLog { shelf_names: cabinet.shelves.map(((name, _)) => name), readings }
}

pub fn lab_log(marks: Str, step: Duration = 1m) -> TestLog { sketch(marks, step, lab) }

pub fn span(first: Size, end: Size) -> Span { Span { first, end } }

// The log as a logger would save it. It has a door column only if the switch ever opens.
pub fn csv_of(log: TestLog) -> Text {
  has_door = log.readings.any(reading => reading.is_door_open == true)
  var out = "time,power,{log.shelf_names.join(",")}{if has_door { ",door" } else { "" }}\n"
  for reading in log.readings {
    var cells: List<Text> = [cell(Thousandths.units(reading.time.ms())), cell(reading.power)]
    for degrees in reading.shelves { cells.push(cell(degrees)) }
    if has_door {
      cells.push(if reading.is_door_open == true { "1" } else { "0" })
    }

    out += "{cells.join(",")}\n"
  }

  out
}

pub fn lab_csv(marks: Str, step: Duration = 1m) -> Text { csv_of(lab_log(marks, step)) }

// A value as it's written in a log, where a missing one is blank.
pub fn cell(value: Thousandths?) -> Text {
  number = value else return ""
  number.text().without_trailing_zeros()
}

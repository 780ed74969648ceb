// Reads a test log from CSV.
import csv
import decimal
import time
import unicode
import ./logs { Celsius, Reading, TestLog, Watts }
import ./rounding { Thousandths }

pub data Invalid { message: Text }

// The position in a row of each column that's used.
data Columns { time: Size, power: Size, door: Size?, shelves: List<Size> }

// A cell of the time column.
type Stamp = elapsed(Duration) | dated(Moment)

// Every column is a shelf, apart from time, power, door and those named in `ignored`.
pub fn parse(text: Str, ignored: [Text] = []) -> TestLog {
  parse_rows(text, ignored) catch csv.ParseError(e) { fail invalid(e.line, "{e.kind.message()}") }
}

fn parse_rows(text: Str, ignored: [Text]) -> TestLog {
  // csv.named_reader would refuse a repeated name, even if its columns aren't read.
  var rows = csv.reader(text, csv.guess_separator(text))
  header = if rows.next() { copy rows.row } else { [] }
  columns = find_columns(header, ignored)
  var readings = List<Reading>(), origin: Stamp? = none
  while rows.next() {
    if rows.row.size != header.size {
      fail csv.ParseError { line: rows.line, kind: :wrong_cell_count }
    }

    stamp = parse_stamp(rows.row[columns.time].trim())
      else fail invalid(rows.line, "the time must be in seconds, or like 2027-01-07 14:30:00")
    first = origin else stamp
    origin = first
    elapsed = stamp.since(first) else fail invalid(rows.line, "the times mix seconds and dates")
    if readings.last() is some(previous) and elapsed <= previous.time {
      fail invalid(rows.line, "the time isn't later than the one before it")
    }

    readings.push(parse_reading(rows.row, columns, rows.line, elapsed))
  }

  if readings.size < 2 {
    fail Invalid { message: "the log needs at least two readings" }
  }

  TestLog { shelf_names: columns.shelves.map(at => Text(unicode.trim(header[at]))), readings }
}

fn invalid(line: Size, reason: Str) -> Invalid { Invalid { message: "line {line}: {reason}" } }

fn find_columns(header: [Text], ignored: [Text]) -> Columns {
  keys = header.map(name => unicode.name_key(name))
  ignored_keys = ignored.map(name => unicode.name_key(name))
  if ignored_keys.find_where(key => not keys.has(key)) is some(at) {
    fail Invalid { message: "there's no column \"{ignored[at]}\" to ignore" }
  }

  // A column with no name is left out, like the one after a trailing comma.
  names = keys.map(key => if ignored_keys.has(key) { "" } else { key })

  var shelves = List<Size>()
  for at, name in names {
    if name.is_empty() { continue }
    if names[..at].has(name) { fail Invalid { message: "two columns are named \"{name}\"" } }
    if name is not "time" | "power" | "door" { shelves.push(at) }
  }

  columns = Columns {
    time: names.find("time") else fail Invalid { message: "there's no column \"time\"" },
    power: names.find("power") else fail Invalid { message: "there's no column \"power\"" },
    door: names.find("door"),
    shelves,
  }

  if columns.shelves.is_empty() { fail Invalid { message: "there's no column for a shelf" } }
  columns
}

// Beyond this, the difference of two times might not fit in a Duration.
const max_seconds = 5e11

fn parse_stamp(cell: Str) -> Stamp? {
  if cell.to_float() is some(seconds) {
    if seconds.abs() > max_seconds { return none }
    return :elapsed(try Duration.from_float_seconds(seconds))
  }

  // Only differences matter, so a date with no zone can be taken as UTC.
  :dated(try (time.parse(cell) else time.parse("{cell}Z")))
}

fn Stamp.since(self, origin: Stamp) -> Duration? {
  match (self, origin) {
    (:elapsed(now), :elapsed(then)) => now - then
    (:dated(now), :dated(then)) => now - then
    else => none
  }
}

fn parse_reading(row: [Text], columns: Columns, line: Size, elapsed: Duration) -> Reading {
  Reading {
    line,
    time: elapsed,
    power: parse_power(row[columns.power].trim(), line),
    shelves: columns.shelves.map(at => parse_temperature(row[at].trim(), line)),
    is_door_open: if columns.door is some(at) { parse_door(row[at].trim(), line) } else { false },
  }
}

fn is_missing(cell: Str) -> Bool {
  ["", "na", "n/a", "nan"].any(word => cell.equals_no_case_ascii(word))
}

fn parse_number(cell: Str) -> Thousandths? {
  Thousandths.read(cell) else rounded(try decimal.split(cell))
}

// A half goes toward the higher number. This goes by the digits, since a float would lose some.
fn rounded(number: decimal.Written) -> Thousandths? {
  (digits, scale) = number.significant()
  point = digits.size + scale + Thousandths.places  // how many digits the thousandths take
  if point < 0 { return 0 }
  kept = min(point, digits.size)
  leading = if kept == 0 { 0 } else { try digits[..kept].to_int() }
  units = try decimal.from_digits(leading, point - kept, 0)

  // The rest doesn't end in a zero, so as text it compares with "5" as it does with a half.
  rest = digits[kept..]
  if number.is_negative {
    Thousandths.units(if rest > "5" { -units - 1 } else { -units })
  } else {
    Thousandths.units(if rest >= "5" { try units.checked_add(1) } else { units })
  }
}

fn parse_power(cell: Str, line: Size) -> Watts? {
  if parse_number(cell) is some(number) and Watts.of(number) is some(power) { return power }
  if is_missing(cell) { return none }
  fail invalid(line, "the power must be a number from 0 to 100000, or empty")
}

fn parse_temperature(cell: Str, line: Size) -> Celsius? {
  if parse_number(cell) is some(number) and Celsius.of(number) is some(degrees) { return degrees }
  if is_missing(cell) { return none }
  fail invalid(line, "a shelf temperature must be a number from -273.15 to 500, or empty")
}

fn parse_door(cell: Str, line: Size) -> Bool? {
  if cell == "0" or cell.equals_no_case_ascii("closed") { return false }
  if cell == "1" or cell.equals_no_case_ascii("open") { return true }
  if is_missing(cell) { return none }
  fail invalid(line, "the door must be 0, 1, closed, open or empty")
}

fn refusal(text: Str, ignored: [Text] = []) -> Text {
  _ = parse(text, ignored) catch e { return e.message }
  "accepted"
}

// The refusal of a log whose third line is `row`.
fn row_refusal(row: Str) -> Text { refusal("time,power,top,door\n0,1,4,0\n{row}\n") }

test "columns are found by name, in any order and case" {
  log = parse("Top, POWER ,Door,Time,Low\n4.5,80.25,0,100,-18\n4.4, 2 ,open,130.5,-18.1\n")
  expect log.shelf_names == ["Top", "Low"]
  expect log.readings[0].time == 0s
  expect log.readings[1]
    == Reading { line: 3, time: 30.5s, power: 2, shelves: [4.4, -18.1], is_door_open: true }
}

type Milliseconds = Int where 1 <= it <= 86_400_000

data Row { wait: Milliseconds, power: Watts?, top: Celsius?, low: Celsius?, is_door_open: Bool? }

fn written(value: Thousandths?) -> Text { value.map(number => "{number}") else "" }

test "every value that's logged is read back exactly" (first: Row, second: Row, rest: List<Row>) {
  var text = "top,door,time,low,power\n", expected = List<Reading>(), now = 0
  for row in [first, second] + rest {
    now += row.wait
    door = row.is_door_open.map(is_open => if is_open { "1" } else { "0" }) else ""
    stamp = Thousandths.units(1_800_000_000_000 + now)
    text += "{written(row.top)},{door},{stamp},{written(row.low)},{written(row.power)}\n"
    expected.push(Reading {
      line: expected.size + 2,
      time: 1ms * (now - first.wait),
      power: row.power,
      shelves: [row.top, row.low],
      is_door_open: row.is_door_open,
    })
  }

  expect parse(text).readings == expected
}

test "semicolons and tabs separate cells too" {
  log = parse("time,power,top\r\n0,1,4\r\n60,2,5\r\n".replace(",", each(";", "\t")))
  expect log.readings[1]
    == Reading { line: 3, time: 1m, power: 2, shelves: [5], is_door_open: false }
}

test "times can be dates, with or without a zone" {
  later = each("2027-01-08 00:00:30", "2027-01-08T00:00:30Z", "2027-01-08T01:00:30+01:00")
  expect parse("time,power,top\n2027-01-07 23:59:00,1,4\n{later},1,4\n").readings[1].time == 90s
}

test "digits past the third decimal place are rounded" {
  reading = parse("time,power,top\n0,80.12351,3.9999999\n1,1,4\n").readings[0]
  expect reading.power == 80.124 and reading.shelves == [4]
}

// Digits that may follow the thousandths. Some are nearer to a half than a float can tell.
table Tail   | digits: Str                | above_half: Int {
  nothing    | ""                         | -1
  small      | "04"                       | -1
  just_under | "499999999999999999999999" | -1
  half       | "5"                        | 0
  long_half  | "500000000000000000000000" | 0
  just_over  | "500000000000000000000001" | 1
  large      | "96"                       | 1
}

type Magnitude = Int where 0 <= it < 273_000

test "a reading is rounded as it's written, with a half going up" (units: Magnitude, tail: Tail) {
  number = each(
    "{Thousandths.units(units)}{tail.digits}",
    "{units}.{tail.digits}e-3",
    "0.{units.zero_pad(7)}{tail.digits}E+0004",
  )
  reading = parse("time,power,a,b\n0,{number},+{number},-{number}\n1,1,4,4\n").readings[0]
  above_zero = if tail.above_half >= 0 { units + 1 } else { units }
  below_zero = if tail.above_half > 0 { -units - 1 } else { -units }
  expect reading.power?.units == above_zero
  expect reading.shelves.map(shelf => shelf?.units) == [above_zero, below_zero]
}

test "a number that's far too small is zero, and one that's far too large is refused" {
  tiny = each("0.00009", "-1e-400", "0e9999", "5e-99999999999999999999")
  expect parse("time,power,top\n0,{tiny},4\n1,1,4\n").readings[0].power == 0
  huge = each("9223372036854775.8075", "-9223372036854775.8076", "1e99999999999999999999")
  expect row_refusal("1,1,{huge},0").starts_with("line 3: a shelf temperature must be")
}

test "a missed value is kept as missing, and never as zero" {
  cell = each("", " ", "NaN", "NA", "n/a")
  reading = parse("time,power,top,door\n0,{cell},{cell},{cell}\n1,1,4,0\n").readings[0]
  expect reading == Reading { line: 2, time: 0s, power: none, shelves: [none], is_door_open: none }
  expect not reading.is_complete()
}

test "ignored and unnamed columns aren't read" {
  expect parse("time,power,Note,top,\n0,1,hello,4,\n1,1,,4,\n", ["note"]).shelf_names == ["top"]
}

test "a column is left out however its name is written" {
  (header, ignored) = each(("Room,room", "room"), ("unit,unit", "unit"), ("Tür, ", "TÜR"))
  expect parse("time,power,top,{header}\n0,1,4,20,20\n1,1,4,20,20\n", [ignored]).shelf_names
    == ["top"]
}

test "any number of columns can have no name" {
  expect parse("time, power, top, , \n0, 1, 4, , \n1, 1, 4, , \n").shelf_names == ["top"]
}

table Extra | spellings: [Str; 3] {
  room      | ["room", "Room", " ROOM "]
  kuehlfach | ["kühlfach", "KÜHLFACH", "Kühlfach\u{a0}"]
  unnamed   | ["", " ", "\u{a0}"]
}

type Spelling = Int where 0 <= it < 3

test "columns that are ignored or unnamed change nothing" (
  extras: List<(Extra, Spelling)>,
  typed: Spelling,
) {
  names = extras.map(((extra, spelling)) => "{extra.spellings[spelling]},").join("")
  ignored = extras
    .filter(((extra, _)) => extra != :unnamed)
    .map(((extra, _)) => Text(extra.spellings[typed]))
  cells = "20,".repeat(extras.size)
  expect parse("time,{names}power,top\n0,{cells}1,4\n1,{cells}2,5\n", ignored)
    == parse("time,power,top\n0,1,4\n1,2,5\n")
}

test "the usual step isn't swayed by a gap" {
  expect parse("time,power,top\n0,1,4\n10,1,4\n900,1,4\n910,1,4\n").usual_step() == 10s
}

test "a bad header is refused" {
  expect refusal("") == "there's no column \"time\""
  expect refusal("time,top\n") == "there's no column \"power\""
  expect refusal("time,power,door\n") == "there's no column for a shelf"
  expect refusal("time,power,top,{each("top", "Top")}\n") == "two columns are named \"top\""
  expect refusal("time,power,top\n", ["volts"]) == "there's no column \"volts\" to ignore"
  expect refusal("time,power,top\n0,1,4\n") == "the log needs at least two readings"
}

test "a bad time is refused, with its line" {
  expect row_refusal("{each("0", "-5")},1,4,0")
    == "line 3: the time isn't later than the one before it"
  expect row_refusal("{each("", "noon", "nan", "1e12", "1e300")},1,4,0")
    == "line 3: the time must be in seconds, or like 2027-01-07 14:30:00"
  expect row_refusal("2027-01-07 14:30:00,1,4,0") == "line 3: the times mix seconds and dates"
}

test "a bad value is refused, with its line" {
  cell = each("-999", "9.9e37", "inf", "warm")
  expect row_refusal("1,{cell},4,0")
    == "line 3: the power must be a number from 0 to 100000, or empty"
  expect row_refusal("1,1,{cell},0")
    == "line 3: a shelf temperature must be a number from -273.15 to 500, or empty"
  expect row_refusal("1,1,4,{cell}") == "line 3: the door must be 0, 1, closed, open or empty"
  expect row_refusal(each("1,1", "1,1,4,5,0")).starts_with("line 3: ")
}

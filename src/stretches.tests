import ./rounding { Thousandths }
import ./share { Method }
import ./sketches { defrosted, opening, share_of, side, sketch, span, usual }

// Minutes 6 to 46. It's the window, since it's the longest steady run in each of these logs.
const lead: Text = opening + usual.repeat(4)

// The run at the end closes the last cycle.
fn log_of(marks: Str) -> TestLog { sketch("{lead}{marks}####.") }

// Each defrost's stretch, or why it has none.
fn findings(log: TestLog, settle_time: Duration = 6h) -> List<Text> {
  share_of(log, Method { settle_time }).defrosts.map(defrost => match defrost.finding {
    :measured(stretch) => "{stretch.span.first} to {stretch.span.end}"
    :not_measured(obstacle) => "{obstacle.label}"
  })
}

test "the extra is what the stretch used beyond the window's means" {
  var log = log_of("{defrosted}{side}")
  log.readings[58].shelves = [3.5]

  // It used 2,530 W·min, where 41.2 W would have used 1,236.
  thousandth_minutes = 1000 * 1m.micros()
  extra = Extra { nanojoules: 1294 * thousandth_minutes, shelves: [-thousandth_minutes / 2] }
  expect share_of(log).defrosts
    == [Defrost { span: span(56, 61), finding: :measured(Stretch { span: span(46, 76), extra }) }]
}

test "a stretch takes in unsettled cycles, and settled ones that are too few for a side" {
  slow = "####......."
  expect findings(log_of("{slow}{usual}{defrosted}{usual}{slow}{side}")) == ["46 to 118"]
}

test "a cycle at the limits on spread is settled" {
  // The window's means are 41.2 W and 4 degrees. The limit on power is 5 % of the lower mean.
  (watts, degrees, stretch) = each(
    ("43.26", "4.5", "46 to 76"),
    ("39.239", "3.5", "46 to 76"),
    ("43.261", "4", "46 to 86"),
    ("39.238", "4", "46 to 86"),
    ("41.2", "4.501", "46 to 86"),
    ("41.2", "3.499", "46 to 86"),
  )
  var log = log_of("{defrosted}{usual}{side}")
  mean = Thousandths.read(watts) else panic("a number")
  log.readings[77].power = logs.Watts(mean * 10 - 312)
  for edit reading in log.readings[76..86] {
    reading.shelves = [logs.Celsius(Thousandths.read(degrees) else panic("a number"))]
  }

  expect findings(log) == [stretch]
}

test "a side that's exactly the settling time away is near enough" {
  // The side before ends 10 minutes before the heating, and the next starts 15 minutes after it.
  log = log_of("{defrosted}{side}")
  expect findings(log, 15m) == ["46 to 76"]
  expect findings(log, each(15m - 1us, 10m)) == ["not settled after"]
  expect findings(log, 10m - 1us) == ["not settled before"]
}

test "a log's ends can leave a defrost without a side" {
  expect findings(sketch("{opening}{usual}{defrosted}{side}####.")) == ["not settled before"]
  expect findings(log_of("{defrosted}{usual}")) == ["not settled after"]
}

test "the first obstacle in the list is given, wherever it is in the stretch" {
  (opened, holed) = ("####..D...", each("####..?...", "####.._...", "####..t..."))
  (marks, obstacle) = each(
    ("{opened}{defrosted}{defrosted}{holed}", "missing data"),
    ("{holed}{defrosted}{defrosted}{opened}", "missing data"),
    ("{defrosted}{defrosted}{opened}", "door opening"),
    ("{defrosted}{usual}^^^^^.w.######......", "door opening"),
    ("{defrosted}{usual}{defrosted}", "another defrost"),
  )
  expect findings(log_of("{marks}{side}")) == [obstacle, obstacle]
}

test "what's beyond its sides doesn't spoil a stretch, and two stretches can share a side" {
  expect findings(log_of("####..D...{side}{defrosted}{side}{defrosted}{side}####..t..."))
    == ["76 to 106", "126 to 156"]
}

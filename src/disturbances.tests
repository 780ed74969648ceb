import ./log_file
import ./sketches { sketch, span }

fn spans_in(log: TestLog, kind: Kind, settings: Sensitivity = sketches.sensitivity) -> List<Span> {
  activity = power.recognize(log, sketches.signature, settings.max_step)
  find(log, activity, settings).filter(found => found.kind == kind).map(found => found.span)
}

fn with_shelf(temperatures: [Celsius], step: Duration = 1m) -> TestLog {
  var log = sketch(".".repeat(temperatures.size), step)
  for at, degrees in temperatures { log.readings[at].shelves = [degrees] }
  log
}

test "plain cycles and a spike disturb nothing, once the opening recovery is over" {
  log = sketch("...####...^...####...####.")
  expect spans_in(log, :recovery) == [span(0, 14)]
  expect spans_in(log, each(Kind.all.filter(kind => kind is not :recovery))) == []
}

test "a missed value or row is missing data" {
  expect spans_in(sketch("...{each("?", "t")}..."), :missing) == [span(2, 4)]
  expect spans_in(sketch("..._..."), :missing) == [span(2, 3)]
  expect spans_in(sketch("?.....t"), :missing) == [span(0, 1), span(5, 6)]
}

test "the door switch or a warm shelf shows an opening" {
  expect spans_in(sketch("...DD..."), :door) == [span(2, 5)]
  expect spans_in(sketch("...wwww..."), :door) == [span(2, 4)]
}

test "a rise counts only if it's large and quick" {
  expect spans_in(with_shelf([4, 4, 4.5, 5, 5]), :door) == [span(1, 3)]
  expect spans_in(with_shelf([4, 4, 4.5, 4.999, 5]), :door) == []
  expect spans_in(with_shelf([4, 4.4, 4.8, 5.2, 5.6, 2]), :door) == []
}

test "a jump is seen even if readings are further apart than door_time" {
  slow = Sensitivity { ..sketches.sensitivity, max_step: 15m }
  expect spans_in(with_shelf([4, 4, 6, 6], step: 10m), :door, slow) == [span(1, 2)]
}

test "an opening grows backward if a slower rise, from a colder reading, comes to count" {
  // The rise from 200 s counts at once. The one from 0 s needs 1.834 K by 220 s.
  (last, first) = each(("5.834", 0), ("5.833", 1))
  log = log_file.parse("time,power,top\n0,2,4\n200,2,4.5\n210,2,5.5\n220,2,{last}\n")
  slow = Sensitivity { ..sketches.sensitivity, max_step: 5m }
  expect spans_in(log, :door, slow) == [span(first, 3)]
}

test "no earlier reading stands in for a missing cell" {
  var log = with_shelf([4, 4.9, 5.8, 6.7], step: 75s)
  expect spans_in(log, :door) == [span(0, 3)]
  log.readings[1].shelves = [none]
  expect spans_in(log, :door) == [span(0, 2)]
}

test "any one shelf can show an opening" {
  var log = log_file.parse("time,power,a,b,c\n0,2,4,4,4\n60,2,4,4,4\n120,2,4,4,4\n")
  log.readings[2].shelves[each(0..3)] = 5
  expect spans_in(log, :door) == [span(1, 2)]
}

type Quarters = Int where 0 <= it <= 6

test "quick rises match a comparison of every pair of readings" (quarters: List<Quarters>) {
  levels = quarters + [0, 0]
  log = with_shelf(levels.map(level => Celsius(logs.Thousandths.units(level * 250))), step: 30s)
  var expected = List.filled(levels.size - 1, false)
  for at in 1..levels.size {
    var coldest = at - 1
    for earlier in reverse max(at - 4, 0)..at {
      if levels[earlier] < levels[coldest] { coldest = earlier }
    }

    if levels[at] - levels[coldest] >= 4 {
      for step in coldest..at { expected[step] = true }
    }
  }

  expect spans_in(log, :door) == marked_spans(expected)
}

type Choice = Int where 0 <= it <= 7

// A reading. Each field chooses from a list in `uneven_log`.
data Row { step: Choice, change: Choice, trouble: Choice }

// The steps add up to door_time, or just miss it. The last is a gap if max_step is 150 s.
fn uneven_log(rows: [Row]) -> TestLog {
  var readings = sketch("..").readings, now = 1m, degrees: Celsius = 4
  for row in rows.first_items(200) {
    now += [60s, 60_001ms, 59_999ms, 75s, 10s, 1s, 130s, 151s][row.step]
    degrees += logs.Thousandths.units([0, 625, 500, 501, 124, 1000, -250, -1000][row.change])
    readings.push(Reading {
      line: readings.size + 2,
      time: now,
      power: if row.trouble == 6 { 300 } else { 2 },
      shelves: [if row.trouble == 7 { none } else { degrees }],
      is_door_open: false,
    })
  }

  TestLog { shelf_names: ["top"], readings }
}

// Goes back from each reading to the latest one that's at least two minutes before it.
fn openings_by_hand(log: TestLog, loads: [Load]) -> List<Span> {
  var marks = List.filled(log.step_count(), false)
  for at, reading in log.readings {
    high = reading.shelves[0] else continue
    var coldest = at, lowest = high
    for earlier in reverse 0..at {
      if loads[earlier] is :heater | :unknown { break }
      time = reading.time - log.readings[earlier].time
      if log.readings[earlier].shelves[0] is some(low) {
        if low < lowest { (coldest, lowest) = (earlier, low) }
        scaled = if earlier == at - 1 { 2m } else { max(time, 2m) }
        if (high - low).units * 2m.ms() >= 1000 * scaled.ms() {
          for step in coldest..at { marks[step] = true }
        }
      }

      if time >= 2m { break }
    }
  }

  marked_spans(marks)
}

test "whatever the steps, the openings are those that are found by hand" (rows: List<Row>) {
  log = uneven_log(rows)
  signature = power.Signature { ..sketches.signature, min_defrost: 1m }
  sensitivity = Sensitivity { ..sketches.sensitivity, max_step: 150s }
  loads = power.recognize(log, signature, sensitivity.max_step).loads
  expect door_openings(log, loads, sensitivity) == openings_by_hand(log, loads)
}

test "warming from the heater is no door opening" {
  expect spans_in(sketch("...^^^^^www"), :door) == []
}

const settled = "...#####...#####...#####"

test "recovery always takes in the first cycle after a defrost" {
  log = sketch("{settled}^^^^^{settled}.")
  expect spans_in(log, :defrost) == [span(24, 29)]
  expect spans_in(log, :recovery) == [span(0, 11), span(29, 40)]
}

test "recovery goes on while runs are long or strong" {
  second = each("#######...", "+++++.....", "###.###...")
  log = sketch("{settled}^^^^^...#####...{second}#####{settled}.")
  expect spans_in(log, :recovery) == [span(0, 11), span(29, 50)]
}

test "a run just at the margin has recovered" {
  log = sketch("{settled}^^^^^...#####...######{settled}.")
  expect spans_in(log, :recovery) == [span(0, 11), span(29, 40)]
}

test "an unfinished recovery lasts to the next defrost or the log's end" {
  expect spans_in(sketch("^^^^^...####^^^^^....."), :recovery) == [span(5, 12), span(17, 21)]
  expect spans_in(sketch("...^^^^^^"), :recovery) == [span(0, 3)]
}

test "a run that opens the log is its first, if min_run of it is seen" {
  expect spans_in(sketch("###{settled}."), :recovery) == [span(0, 6)]
  expect spans_in(sketch("##{settled}."), :recovery) == [span(0, 13)]
}

// The recoveries other than the opening one, when `marks` begin at reading 27.
fn recoveries_after(marks: Str) -> List<Span> {
  spans_in(sketch("{settled}...{marks}{settled}."), :recovery)[1..]
}

test "a recovery follows unknown power that lasts min_defrost, with any heating beside it" {
  expect recoveries_after(each("?????", "^^???", "^^^^?")) == [span(32, 43)]
  expect recoveries_after("??^^^") == [span(29, 43)]
  expect recoveries_after("?^^^?") == [span(28, 43), span(32, 43)]
  expect recoveries_after("____") == [span(27, 38)]
}

test "no recovery follows a brief or broken stretch, or a missing temperature or door cell" {
  expect recoveries_after(each("????", "^^??", "___", "???.???", "???#???", "tttttt")) == []

  var log = sketch("{settled}{settled}.")
  for at in 20..30 { log.readings[at].is_door_open = none }
  expect spans_in(log, :recovery) == [span(0, 11)]
}

test "a run that's under way as unknown power ends is the first, if min_run of it is seen" {
  expect recoveries_after("?????###") == [span(32, 38)]
  expect recoveries_after("?????##") == [span(32, 45)]
}

test "unknown power inside a defrost adds no recovery" {
  expect recoveries_after("^^?????^^") == [span(36, 47)]
}

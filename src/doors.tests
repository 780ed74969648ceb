import ./disturbances { spans_in }
import ./log_file
import ./logs { Reading, marked_spans }
import ./sketches { Cabinet, sketch, span }

fn with_shelf(temperatures: [Celsius], step: Duration = 1m) -> TestLog {
  var log = sketch(".".repeat(temperatures.size), step)
  for at, degrees in temperatures { log.readings[at].shelves = [degrees] }
  log
}

test "the door switch or a warm shelf shows an opening" {
  expect spans_in(sketch("...DD..."), :door) == [span(2, 5)]
  expect spans_in(sketch("...wwww..."), :door) == [span(2, 4)]
}

test "a rise counts only if it's large and quick" {
  expect spans_in(with_shelf([4, 4, 4.5, 5, 5]), :door) == [span(1, 3)]
  expect spans_in(with_shelf([4, 4, 4.5, 4.999, 5]), :door) == []
  expect spans_in(with_shelf([4, 4.4, 4.8, 5.2, 5.6, 2]), :door) == []
}

test "a jump is seen even if readings are further apart than door_time" {
  slow = Sensitivity { ..sketches.sensitivity, max_step: 15m }
  expect spans_in(with_shelf([4, 4, 6, 6], step: 10m), :door, slow) == [span(1, 2)]
}

test "an opening grows backward if a slower rise, from a colder reading, comes to count" {
  // The rise from 200 s counts at once. The one from 0 s needs 1.834 K by 220 s.
  (last, first) = each(("5.834", 0), ("5.833", 1))
  log = log_file.parse("time,power,top\n0,2,4\n200,2,4.5\n210,2,5.5\n220,2,{last}\n")
  slow = Sensitivity { ..sketches.sensitivity, max_step: 5m }
  expect spans_in(log, :door, slow) == [span(first, 3)]
}

test "no earlier reading stands in for a missing cell" {
  var log = with_shelf([4, 4.9, 5.8, 6.7], step: 75s)
  expect spans_in(log, :door) == [span(0, 3)]
  log.readings[1].shelves = [none]
  expect spans_in(log, :door) == [span(0, 2)]
}

test "any one shelf can show an opening" {
  var log = log_file.parse("time,power,a,b,c\n0,2,4,4,4\n60,2,4,4,4\n120,2,4,4,4\n")
  log.readings[2].shelves[each(0..3)] = 5
  expect spans_in(log, :door) == [span(1, 2)]
}

test "what the switch and the shelves show is one opening wherever it touches" {
  var log = sketch(".D.......", cabinet: Cabinet { shelves: [("a", 4), ("b", 4)] })
  log.readings[3].shelves[each(0, 1)] = 5
  log.readings[5].shelves[each(0, 1)] = 5
  expect spans_in(log, :door) == [span(0, 3), span(4, 5)]

  // This rise on the second shelf ends with the later opening, and reaches back to the earlier.
  log.readings[3].shelves = [5, 4]
  log.readings[4].shelves = [4, 4.5]
  log.readings[5].shelves = [5, 5]
  expect spans_in(log, :door) == [span(0, 5)]
}

type Quarters = Int where 0 <= it <= 6

test "quick rises match a comparison of every pair of readings" (quarters: List<Quarters>) {
  levels = quarters + [0, 0]
  log = with_shelf(levels.map(level => Celsius(Thousandths.units(level * 250))), step: 30s)
  var expected = List.filled(levels.size - 1, false)
  for at in 1..levels.size {
    var coldest = at - 1
    for earlier in reverse max(at - 4, 0)..at {
      if levels[earlier] < levels[coldest] { coldest = earlier }
    }

    if levels[at] - levels[coldest] >= 4 {
      for step in coldest..at { expected[step] = true }
    }
  }

  expect spans_in(log, :door) == marked_spans(expected)
}

type Choice = Int where 0 <= it <= 7

// A reading. Each field chooses from a list in `uneven_log`.
data Row { step: Choice, change: Choice, trouble: Choice }

// The steps add up to door_time, or just miss it. The last is a gap if max_step is 150 s.
fn uneven_log(rows: [Row]) -> TestLog {
  var readings = sketch("..").readings, now = 1m, degrees: Celsius = 4
  for row in rows.first_items(200) {
    now += [60s, 60_001ms, 59_999ms, 75s, 10s, 1s, 130s, 151s][row.step]
    degrees += Thousandths.units([0, 625, 500, 501, 124, 1000, -250, -1000][row.change])
    readings.push(Reading {
      line: readings.size + 2,
      time: now,
      power: if row.trouble == 6 { 300 } else { 2 },
      shelves: [if row.trouble == 7 { none } else { degrees }],
      is_door_open: false,
    })
  }

  TestLog { shelf_names: ["top"], readings }
}

// Goes back from each reading to the latest one that's at least two minutes before it.
fn openings_by_hand(log: TestLog, loads: [Load]) -> List<Span> {
  var marks = List.filled(log.step_count(), false)
  for at, reading in log.readings {
    high = reading.shelves[0] else continue
    var coldest = at, lowest = high
    for earlier in reverse 0..at {
      if loads[earlier] is :heater | :unknown { break }
      time = reading.time - log.readings[earlier].time
      if log.readings[earlier].shelves[0] is some(low) {
        if low < lowest { (coldest, lowest) = (earlier, low) }
        scaled = if earlier == at - 1 { 2m } else { max(time, 2m) }
        if (high - low).units * 2m.ms() >= 1000 * scaled.ms() {
          for step in coldest..at { marks[step] = true }
        }
      }

      if time >= 2m { break }
    }
  }

  marked_spans(marks)
}

test "whatever the steps, the openings are those that are found by hand" (rows: List<Row>) {
  log = uneven_log(rows)
  signature = power.Signature { ..sketches.signature, min_defrost: 1m }
  sensitivity = Sensitivity { ..sketches.sensitivity, max_step: 150s }
  loads = power.recognize(log, signature, sensitivity.max_step).loads
  expect openings(log, loads, sensitivity) == openings_by_hand(log, loads)
}

test "warming from the heater is no door opening" {
  expect spans_in(sketch("...^^^^^www"), :door) == []
}

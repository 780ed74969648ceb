import ./cycles { Condition }
import ./logs { Watts }
import ./rounding { Thousandths }
import ./sketches { span }

const lab = Limits {
  min_cycles: 2,
  min_length: 2h,
  spread: Tolerance { power: 5, temperature: 0.5 },
  drift: Tolerance { power: 2, temperature: 0.2 },
}

fn clean(power: Watts, freezer: Celsius = -18) -> Condition {
  :clean(Averages { power, shelves: [4, freezer] })
}

// Lays cycles end to end, given each one's hours.
fn timeline(parts: [(Int, Condition)]) -> List<Cycle> {
  var all = List<Cycle>()
  for at, (hours, condition) in parts {
    start = all.last()?.end else 0s
    all.push(Cycle { span: span(at, at + 1), start, end: start + 1h * hours, condition })
  }

  all
}

fn search(hourly: [Condition], limits: Limits = lab) -> Window? {
  longest_stable(timeline(hourly.map(condition => (1, condition))), limits)
}

fn run(first: Size, last: Size) -> Window { Window { first, last } }

test "a window has to be long enough in both cycles and time" {
  three = [clean(40), clean(40), clean(40)]
  expect search([]) is none
  expect search(three, Limits { ..lab, min_cycles: 3, min_length: 3h }) == run(0, 2)
  expect search(three, Limits { ..lab, min_cycles: 4 }) is none
  expect search(three, Limits { ..lab, min_length: 3h + 1s }) is none
}

test "a disturbed cycle splits the log, and the later of two equal runs wins" {
  disturbed: Condition = :disturbed([:door])
  expect search([clean(40), clean(40), disturbed, clean(40), clean(40)]) == run(3, 4)
}

test "the longest window is the one with the most time, and not the most cycles" {
  parts = [(3, clean(40)), (3, clean(40)), (1, clean(60)), (1, clean(60)), (1, clean(60))]
  expect longest_stable(timeline(parts), lab) == run(0, 1)
}

test "a spread is allowed up to its limit, even if the run drifts on the way" {
  expect search([clean(40), clean(42, -17.5), clean(40)]) == run(0, 2)
  expect search([clean(40), clean(42.001), clean(40)]) is none
  expect search([clean(40), clean(40, -18.501), clean(40)]) is none
}

test "a drift is allowed up to its limit" {
  expect search([clean(40), clean(40.8, -18.2)]) == run(0, 1)
  expect search([clean(40.801), clean(40)]) is none
  expect search([clean(40), clean(40, -17.799)]) is none
}

type Few = Int where 1 <= it <= 3
type Offset = Int where 0 <= it <= 7

// A cycle at 100 W plus `watts`, and at `tenths` of a degree. It's disturbed if luck is 7.
data Drawn { hours: Few, watts: Offset, tenths: Offset, luck: Offset }

fn is_stable_by_model(part: [Drawn], min_cycles: Int) -> Bool {
  powers = part.map(cycle => 100 + cycle.watts).sorted()
  tenths = part.map(cycle => cycle.tenths).sorted()
  top = part.size - 1
  part.all(cycle => cycle.luck != 7)
    and part.size >= min_cycles
    and part.sum(cycle => cycle.hours) >= 2
    and (powers[top] - powers[0]) * 20 <= powers[0]
    and tenths[top] - tenths[0] <= 5
    and (part[top].watts - part[0].watts).abs() * 50 <= 100 + min(part[top].watts, part[0].watts)
    and (part[top].tenths - part[0].tenths).abs() <= 2
}

test "the search matches trying every run" (drawn: List<Drawn>, min_cycles: Few) {
  var expected: Window? = none, most_hours = 0
  for first in 0..drawn.size {
    for last in first..drawn.size {
      part = drawn[first..last + 1]
      hours = part.sum(cycle => cycle.hours)
      if hours >= most_hours and is_stable_by_model(part, min_cycles) {
        (expected, most_hours) = (run(first, last), hours)
      }
    }
  }

  all = timeline(drawn.map(cycle => {
    averaged = clean(Thousandths(100 + cycle.watts), Thousandths.units(cycle.tenths * 100))
    (Int(cycle.hours), if cycle.luck == 7 { Condition.disturbed([:door]) } else { averaged })
  }))

  expect longest_stable(all, Limits { ..lab, min_cycles }) == expected
}

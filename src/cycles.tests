import ./log_file
import ./sketches { sketch, span }

const marks = "...###.###.###."
const starts: List<Size> = [3, 7, 11]

test "cycles run from start to start, and the ends of the log are left out" {
  condition: Condition = :clean(Averages { power: 75.5, shelves: [4] })
  expect cut(sketch(marks), starts, []) == [
    Cycle { span: span(3, 7), start: 3m, end: 7m, condition },
    Cycle { span: span(7, 11), start: 7m, end: 11m, condition },
  ]
  expect cut(sketch(marks), starts[..each(0, 1)], []) == []
}

fn disturbed_by(first: Size, end: Size) -> List<Bool> {
  door = Disturbance { kind: :door, span: span(first, end) }
  cut(sketch(marks), starts, [door]).map(cycle => cycle.condition == :disturbed([:door]))
}

test "a disturbance spoils just the cycles that share a step with it" {
  expect disturbed_by(6, 7) == [true, false]
  expect disturbed_by(7, 8) == [false, true]
  expect disturbed_by(6, 8) == [true, true]
  expect disturbed_by(0, 3) == [false, false]
}

test "a cycle has each kind that it holds once, the earliest first" {
  disturbances = [
    Disturbance { kind: :missing, span: span(0, 9) },
    Disturbance { kind: :door, span: span(3, 4) },
    Disturbance { kind: :door, span: span(5, 7) },
    Disturbance { kind: :defrost, span: span(6, 8) },
  ]
  expect cut(sketch(marks), starts, disturbances).map(cycle => cycle.condition)
    == [:disturbed([:missing, :door, :defrost]), :disturbed([:missing, :defrost])]
}

test "averages weigh each reading by its step" {
  var log = sketch("#..")
  log.readings[2].time = 3m
  log.readings[1].shelves = [-18]

  // One minute at 100 W and 4 degrees, and two at 2 W and -18 degrees.
  expect averages(log, span(0, 2)) == Averages { power: 34.667, shelves: [-10.667] }
  expect daily_energy(log, span(0, 2)) == 0.832
}

test "each shelf has its own mean, and a half is rounded up" {
  log = log_file.parse("time,power,a,b\n0,1,4,-18\n1,1.001,4.001,-18.001\n2,99,99,99\n")
  expect averages(log, span(0, 2)) == Averages { power: 1.001, shelves: [4.001, -18] }
}

test "a steady 100 W is 2.4 kWh a day, however long the span" {
  expect daily_energy(sketch("###", step: each(1us, 1m, 1_000_000h)), span(0, 2)) == 2.4
}

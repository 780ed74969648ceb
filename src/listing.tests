import ./sketches { opening, side, sketch, usual }

fn entries_of(log: TestLog) -> List<Entry> {
  entries(log, analysis.analyze(log, sketches.settings))
}

fn statuses_of(marks: Str) -> List<Status> {
  entries_of(sketch("{opening}{marks}####.")).map(entry => entry.status)
}

const usual_figures = Figures { means: Averages { power: 41.2, shelves: [4] }, kwh_per_day: 0.989 }

test "only the window's cycles are in it, though another has the same figures" {
  expect statuses_of("{usual}####..D...{side}") == [
    :undisturbed(usual_figures),
    :disturbed([:door]),
    :in_window(usual_figures),
    :in_window(usual_figures),
  ]
}

test "a steady run that's too short isn't in a window, and has no daily energy" {
  expect statuses_of(usual) == [:undisturbed(Figures { ..usual_figures, kwh_per_day: none })]
}

test "each kind of disturbance is named once, in a fixed order" {
  expect statuses_of("####..t..D..t..D..^^^^^...")
    == [:disturbed([:defrost, :recovery, :door, :missing])]
}

test "a disturbance that only touches a cycle isn't named in it" {
  var log = sketch("{opening}####.....D{usual}####.")
  log.readings[17].shelves = [none]  // The second cycle starts at reading 16.
  expect entries_of(log).map(entry => entry.status) == [:disturbed([:door]), :disturbed([:missing])]
}

test "a length's half goes up" {
  (added, minutes) = each((3s - 1us, "10.0"), (3s, "10.1"), (9s, "10.2"))
  var readings = sketch("{opening}{usual}####.").readings
  for edit reading in readings[16..] { reading.time += added }
  log = TestLog { shelf_names: ["top"], readings }
  expect entries_of(log).map(entry => "{entry.minutes}") == [minutes]
}

import ./disturbances { spans_in }
import ./sketches { sketch, span }

const three_runs = "...#####...#####...#####"

test "recovery always takes in the first cycle after a defrost" {
  log = sketch("{three_runs}^^^^^{three_runs}.")
  expect spans_in(log, :defrost) == [span(24, 29)]
  expect spans_in(log, :recovery) == [span(0, 11), span(29, 40)]
}

test "recovery goes on while runs are long or strong" {
  second = each("#######...", "+++++.....", "###.###...")
  log = sketch("{three_runs}^^^^^...#####...{second}#####{three_runs}.")
  expect spans_in(log, :recovery) == [span(0, 11), span(29, 50)]
}

test "a run just at the margin has recovered" {
  log = sketch("{three_runs}^^^^^...#####...######{three_runs}.")
  expect spans_in(log, :recovery) == [span(0, 11), span(29, 40)]
}

test "an unfinished recovery lasts to the next defrost or the log's end" {
  expect spans_in(sketch("^^^^^...####^^^^^....."), :recovery) == [span(5, 12), span(17, 21)]
  expect spans_in(sketch("...^^^^^^"), :recovery) == [span(0, 3)]
}

test "a run that opens the log is its first, if min_run of it is seen" {
  expect spans_in(sketch("###{three_runs}."), :recovery) == [span(0, 6)]
  expect spans_in(sketch("##{three_runs}."), :recovery) == [span(0, 13)]
}

// The recoveries other than the opening one, when `marks` begin at reading 27.
fn recoveries_after(marks: Str) -> List<Span> {
  spans_in(sketch("{three_runs}...{marks}{three_runs}."), :recovery)[1..]
}

test "a recovery follows unknown power that lasts min_defrost, with any heating beside it" {
  expect recoveries_after(each("?????", "^^???", "^^^^?")) == [span(32, 43)]
  expect recoveries_after("??^^^") == [span(29, 43)]
  expect recoveries_after("?^^^?") == [span(28, 43), span(32, 43)]
  expect recoveries_after("____") == [span(27, 38)]
}

test "no recovery follows a brief or broken blank, or a missing temperature or door cell" {
  expect recoveries_after(each("????", "^^??", "___", "???.???", "???#???", "tttttt")) == []

  var log = sketch("{three_runs}{three_runs}.")
  for at in 20..30 { log.readings[at].is_door_open = none }
  expect spans_in(log, :recovery) == [span(0, 11)]
}

test "a run that's under way as unknown power ends is the first, if min_run of it is seen" {
  expect recoveries_after("?????###") == [span(32, 38)]
  expect recoveries_after("?????##") == [span(32, 45)]
}

test "unknown power inside a defrost adds no recovery" {
  expect recoveries_after("^^?????^^") == [span(36, 47)]
}

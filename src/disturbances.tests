import ./sketches { sketch, span }

pub fn spans_in(
  log: TestLog,
  kind: Kind,
  settings: Sensitivity = sketches.sensitivity,
) -> List<Span> {
  activity = power.recognize(log, sketches.signature, settings.max_step)
  find(log, activity, settings).filter(item => item.kind == kind).map(item => item.span)
}

test "plain cycles and a spike disturb nothing, once the opening recovery is over" {
  log = sketch("...####...^...####...####.")
  expect spans_in(log, :recovery) == [span(0, 14)]
  expect spans_in(log, each(Kind.all.filter(kind => kind is not :recovery))) == []
}

test "a missed value or row is missing data" {
  expect spans_in(sketch("...{each("?", "t")}..."), :missing) == [span(2, 4)]
  expect spans_in(sketch("..._..."), :missing) == [span(2, 3)]
  expect spans_in(sketch("?.....t"), :missing) == [span(0, 1), span(5, 6)]
}

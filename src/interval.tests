import ./sketches { opening, sketch, span, usual }

// Twenty minutes that begin with a defrost.
const heated = "^^^^^.....{usual}"

fn interval_in(log: TestLog, given: Period? = none) -> Interval {
  find(log, power.recognize(log, sketches.signature, 90s), given)
}

fn interval_of(marks: Str, given: Period? = none) -> Interval { interval_in(sketch(marks), given) }

test "the interval is the mean time between beginnings, however long each defrost lasts" {
  marks = "{opening}{heated}^^^^^^^^^..{usual}{heated}"
  expect interval_of(marks) == :mean_of([span(6, 26), span(26, 47)])
  expect interval_of(marks).length(sketch(marks)) == Mean { total_micros: 41m.micros(), count: 2 }
}

test "it's unknown with fewer than two defrosts" {
  expect interval_of("{opening}{each("", heated)}") == :unknown
}

test "one that's given replaces it" {
  marks = "{opening}{heated.repeat(each(0..3))}"
  expect interval_of(marks, 12h) == :given(12h)
  expect interval_of(marks, 12h).length(sketch(marks))
    == Mean { total_micros: 12h.micros(), count: 1 }
}

test "a pair is left out if a possible defrost ends between its beginnings" {
  hidden = each("?????", "^^???", "???^^")
  expect interval_of("{opening}{heated}{hidden}.....{heated}{heated}") == :mean_of([span(36, 56)])
  expect interval_of("{opening}{heated}.____.....{heated}") == :unknown
  expect interval_of("{opening}{each("^^?^^", "^^^^^?")}.....{heated}") == :unknown
}

test "or at either of them" {
  expect interval_of("{heated}{heated}{heated}") == :mean_of([span(20, 40)])
  expect interval_of("{opening}{heated}?{heated}{heated}{heated}") == :mean_of([span(47, 67)])
}

test "missing data that's too short to hide a defrost leaves the pair in" {
  expect interval_of("{opening}{heated}{each("????.", "ttttt")}{heated}") == :mean_of([span(6, 31)])
}

// Its pairs last 30, 40, 20 and 30 minutes.
const unevenly: Text =
  "{opening}{heated}{usual}{heated}{usual}{usual}{heated}{heated}{usual}{heated}"

test "it's uneven if the longest pair is twice the shortest, wherever they are" {
  expect interval_of(unevenly) == :uneven(span(76, 96), span(36, 76))
  expect interval_of(unevenly).length(sketch(unevenly)) is none
  expect interval_of(unevenly, 12h) == :given(12h)
}

test "the pairs' exact times are compared" {
  var readings = sketch(unevenly).readings
  for edit reading in readings[70..] { reading.time -= 1us }
  expect interval_in(TestLog { shelf_names: ["top"], readings }) is :mean_of(_)
}

test "a pair that's left out can't make it uneven" {
  expect interval_of("{opening}{heated}?????.....{usual.repeat(3)}{heated}{heated}")
    == :mean_of([span(66, 86)])
}

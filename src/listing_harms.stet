// The list of cycles must never contradict the log or the rest of the report. These claims go by
// the readings and the limits, and not by the cycles' conditions that the list is made from.
part of analysis

import ./listing

// A row says `in window` just if it lies in the span that the energy figure comes from.
pub proof fn the_marked_rows_are_the_window(log: TestLog, settings: Settings, at: Size) {
  claim if analyze(log, settings) returns found
      and listing.entries(log, found) returns entries
      and entries.get(at) is some(entry) {
    Span { first, end } = found.cycles[at].span
    (entry.status is :in_window(_))
      == (found.outcome is :measured(Measurement { span, .. })
        and span.first <= first
        and end <= span.end)
  }

  if analyze(log, settings) returns found {
    prove cycles.are_in_order(found.cycles)
    if found.outcome is :measured(Measurement { window: best, .. }) {
      prove window.is_stable(found.cycles, best.first, best.last, settings.limits)
      prove if best.first <= at <= best.last { found.cycles[at].condition is :clean(_) }
    }
  }
}

// Someone who checks the marked rows by hand finds no spread beyond the limits.
pub proof fn the_marked_rows_agree(log: TestLog, settings: Settings, earlier: Size, later: Size) {
  require earlier <= later
  claim if analyze(log, settings) returns found
      and listing.entries(log, found) returns entries
      and entries.get(earlier)?.status is some(:in_window(one))
      and entries.get(later)?.status is some(:in_window(other)) {
    window.are_alike(one.means, other.means, settings.limits.spread)
  }
}

// A row hides no disturbance that its readings show, and makes none up.
pub proof fn a_row_names_what_its_readings_show(
  log: TestLog,
  settings: Settings,
  at: Size,
  kind: Kind,
) {
  claim if analyze(log, settings) returns found
      and listing.entries(log, found) returns entries
      and entries.get(at) is some(entry) {
    Span { first, end } = found.cycles[at].span
    (entry.status is :disturbed(kinds) and kinds.has(kind)) == any step in first..end {
      is_disturbed_by(log, found.activity, settings.sensitivity, kind, step)
    }
  }
}

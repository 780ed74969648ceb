// Gathers each complete cycle's figures, for --list-cycles.
import ./analysis { Analysis }
import ./cycles { Averages, is_daily_energy, is_rounded, nearest_quotient }
import ./disturbances { Disturbance, Kind }
import ./logs { Span, Tenths, TestLog, Thousandths }

// There's a daily energy only if the log has a window.
pub data Figures { means: Averages, kwh_per_day: Thousandths? }

pub type Status = in_window(Figures) | undisturbed(Figures) | disturbed(List<Kind>)

// The lines are those of the cycle's start and the next start.
pub data Entry { first_line: Size, end_line: Size, minutes: Tenths, status: Status }

pub spec fn Entry.has_extent_of(self, log: TestLog, span: Span) -> Bool {
  span.end < log.readings.size
    and @first_line == log.readings[span.first].line
    and @end_line == log.readings[span.end].line
    and is_rounded(@minutes.units, log.elapsed(span.first, span.end).micros() * 10, 60_000_000)
}

// An undisturbed cycle has the very means that the search for a window was given.
spec fn Status.is_true_to(self, log: TestLog, found: Analysis, at: Int) -> Bool {
  cycle = found.cycles.get(at) else return false
  is_measured =
    found.outcome.measured_window() is some(window) and window.first <= at <= window.last
  match self {
    :in_window(figures) | :undisturbed(figures) => (self is :in_window(_)) == is_measured
      and cycle.condition == :clean(figures.means)
      and (figures.kwh_per_day is not none) == (found.outcome is :measured(_))
      and if figures.kwh_per_day is some(kwh) { is_daily_energy(log, cycle.span, kwh) }
    :disturbed(kinds) =>
      cycle.condition is :disturbed(_) and are_kinds_in(found.disturbances, cycle.span, kinds)
  }
}

pub spec fn is_kind_in(found: [Disturbance], span: Span, kind: Kind) -> Bool {
  any other in found {
    other.kind == kind and other.span.first < span.end and span.first < other.span.end
  }
}

// These are the kinds that the span holds any of, each once and in order.
spec fn are_kinds_in(found: [Disturbance], span: Span, kinds: [Kind]) -> Bool {
  (every kind: Kind { kinds.has(kind) == is_kind_in(found, span, kind) })
    and every at in 1..kinds.size { Int(kinds[at - 1]) < Int(kinds[at]) }
}

pub fn entries(log: TestLog, found: Analysis) -> List<Entry> {
  // Each cycle has one entry, in order.
  claim result.size == found.cycles.size
  claim every at, entry in result {
    entry.has_extent_of(log, found.cycles[at].span) and entry.status.is_true_to(log, found, at)
  }

  List.filled_by(found.cycles.size, at => entry_at(log, found, at))
}

fn entry_at(log: TestLog, found: Analysis, at: Size) -> Entry {
  claim result.has_extent_of(log, found.cycles[at].span)
    and result.status.is_true_to(log, found, at)

  span = found.cycles[at].span
  status: Status = match found.cycles[at].condition {
    :clean(means) => {
      kwh_per_day = if found.outcome is :measured(_) {
        cycles.daily_energy(log, span)
      } else {
        none
      }

      figures = Figures { means, kwh_per_day }
      if found.is_in_window(at) { :in_window(figures) } else { :undisturbed(figures) }
    }
    :disturbed(_) => :disturbed(kinds_in(found.disturbances, span))
  }

  Entry {
    first_line: log.readings[span.first].line,
    end_line: log.readings[span.end].line,
    minutes: Tenths.units(nearest_quotient(log.duration(span).micros() * 10, 1m.micros())),
    status,
  }
}

// A cycle's condition names only its first disturbance, so this looks for all of them.
fn kinds_in(found: [Disturbance], span: Span) -> List<Kind> {
  claim are_kinds_in(found, span, result)

  held = found.filter(disturbance => disturbance.span.overlaps(span))
  Kind.all.filter(kind => held.any(disturbance => disturbance.kind == kind))
}

// Gathers each complete cycle's figures, for --list-cycles.
import ./analysis { Analysis }
import ./cycles { Averages, is_daily_energy }
import ./disturbances { Kind }
import ./logs { Span, TestLog }
import ./rounding { Tenths, Thousandths, is_rounded, nearest_quotient }

// There's a daily energy only if the log has a window.
pub data Figures { means: Averages, kwh_per_day: Thousandths? }

pub type Status = in_window(Figures) | undisturbed(Figures) | disturbed(List<Kind>)

// The lines are those of the cycle's start and the next start.
pub data Entry { first_line: Size, end_line: Size, minutes: Tenths, status: Status }

pub spec fn Entry.has_extent_of(self, log: TestLog, span: Span) -> Bool {
  span.end < log.readings.size
    and @first_line == log.readings[span.first].line
    and @end_line == log.readings[span.end].line
    and is_rounded(@minutes.units, log.elapsed(span.first, span.end).micros() * 10, 60_000_000)
}

// An undisturbed cycle has the very means that the search for a window was given.
spec fn Status.is_true_to(self, log: TestLog, found: Analysis, at: Int) -> Bool {
  cycle = found.cycles.get(at) else return false
  is_measured =
    found.outcome.measured_window() is some(window) and window.first <= at <= window.last
  match self {
    :in_window(figures) | :undisturbed(figures) => (self is :in_window(_)) == is_measured
      and cycle.condition == :clean(figures.means)
      and (figures.kwh_per_day is not none) == (found.outcome is :measured(_))
      and if figures.kwh_per_day is some(kwh) { is_daily_energy(log, cycle.span, kwh) }
    :disturbed(listed) => cycle.condition is :disturbed(kinds) and is_listing_of(kinds, listed)
  }
}

// The same kinds are listed, each once and in the order of their table.
spec fn is_listing_of(kinds: [Kind], listed: [Kind]) -> Bool {
  (every kind: Kind { listed.has(kind) == kinds.has(kind) })
    and every at in 1..listed.size { Int(listed[at - 1]) < Int(listed[at]) }
}

pub fn entries(log: TestLog, found: Analysis) -> List<Entry> {
  // Each cycle has one entry, in order.
  claim result.size == found.cycles.size
  claim every at, entry in result {
    entry.has_extent_of(log, found.cycles[at].span) and entry.status.is_true_to(log, found, at)
  }

  List.filled_by(found.cycles.size, at => entry_at(log, found, at))
}

fn entry_at(log: TestLog, found: Analysis, at: Size) -> Entry {
  claim result.has_extent_of(log, found.cycles[at].span)
    and result.status.is_true_to(log, found, at)

  span = found.cycles[at].span
  status: Status = match found.cycles[at].condition {
    :clean(means) => {
      kwh_per_day = if found.outcome is :measured(_) {
        cycles.daily_energy(log, span)
      } else {
        none
      }

      figures = Figures { means, kwh_per_day }
      if found.is_in_window(at) { :in_window(figures) } else { :undisturbed(figures) }
    }
    :disturbed(kinds) => :disturbed(Kind.all.filter(kind => kinds.has(kind)))
  }

  Entry {
    first_line: log.readings[span.first].line,
    end_line: log.readings[span.end].line,
    minutes: Tenths.units(nearest_quotient(log.duration(span).micros() * 10, 1m.micros())),
    status,
  }
}

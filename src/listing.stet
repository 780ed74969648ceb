// Gathers each complete cycle's figures, for --list-cycles.
import ./analysis { Analysis }
import ./cycles { Averages, nearest_quotient }
import ./disturbances { Disturbance, Kind }
import ./logs { Span, Tenths, TestLog, Thousandths }

pub data Figures { means: Averages, kwh_per_day: Thousandths }

pub type Status = in_window(Figures) | undisturbed(Figures) | disturbed(List<Kind>)

// The lines are those of the cycle's start and the next start.
pub data Entry { first_line: Size, end_line: Size, minutes: Tenths, status: Status }

pub fn entries(log: TestLog, found: Analysis) -> List<Entry> {
  List.filled_by(found.cycles.size, at => entry_at(log, found, at))
}

fn entry_at(log: TestLog, found: Analysis, at: Size) -> Entry {
  span = found.cycles[at].span
  status: Status = match found.cycles[at].condition {
    :clean(means) => {
      figures = Figures { means, kwh_per_day: cycles.daily_energy(log, span) }
      if found.is_in_window(at) { :in_window(figures) } else { :undisturbed(figures) }
    }
    :disturbed(_) => :disturbed(kinds_in(found.disturbances, span))
  }

  Entry {
    first_line: log.readings[span.first].line,
    end_line: log.readings[span.end].line,
    minutes: Tenths.units(nearest_quotient(log.duration(span).micros() * 10, 1m.micros())),
    status,
  }
}

// A cycle's condition names only its first disturbance, so this looks for all of them.
fn kinds_in(found: [Disturbance], span: Span) -> List<Kind> {
  held = found.filter(disturbance => disturbance.span.overlaps(span))
  Kind.all.filter(kind => held.any(disturbance => disturbance.kind == kind))
}

// Draws the legends, which say what the picture's colors and marks mean.
import markup
import ./analysis { Analysis }
import ./colors { shelf_class }
import ./disturbances { Kind }
import ./logs { TestLog }
import ./plot { Area, label }
import ./timeline { spike_mark }

pub fn events(left: F64, baseline: F64, found: Analysis) -> Html {
  var entries: List<(Str, Str)> = [("window", "measuring window"), ("outside", "other cycles")]
  if found.defrost_share is not none { entries.insert(1, ("stretch", "measured defrost stretch")) }
  var parts = List<Html>(), x = left
  for (class, words) in entries + Kind.all.map(kind => (kind.name, kind.legend_label)) {
    parts.push(entry(x, baseline, class, words))
    x += entry_width(words)
  }

  "{parts}{spike_mark(x + 6.0, baseline - 9.0)}{label(x + 18.0, baseline, "note", "power spike")}"
}

// The entries shrink if there are too many for the row.
pub fn shelves(area: Area, log: TestLog) -> Html {
  var parts = List<Html>(), x = 0.0
  for shelf, name in log.shelf_names {
    parts.push(entry(x, 0.0, shelf_class(shelf), name))
    x += entry_width(name)
  }

  "<g transform='translate({area.left} {area.bottom()}) scale({min(area.width / x, 1.0)})'>{parts}</g>\n"
}

fn entry(x: F64, baseline: F64, class: Str, words: Str) -> Html {
  swatch = Area { left: x, top: baseline - 10.0, width: 12.0, height: 12.0 }
  "{swatch.draw("solid {class}")}{label(x + 18.0, baseline, "note", words)}"
}

// An estimate, since the viewer picks the font.
fn entry_width(words: Str) -> F64 { 40.0 + 6.2 * F64(words.char_count()) }

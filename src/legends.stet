// Draws the legends, which say what the picture's colors and marks mean.
import markup
import ./analysis { Analysis }
import ./colors { shelf_class }
import ./disturbances { Kind }
import ./logs { TestLog }
import ./plot { Area, label }
import ./timeline { spike_mark }

pub const swatch_size = 12.0
const words_indent = swatch_size + 6.0
const entry_gap = 22.0

pub fn events(left: F64, baseline: F64, found: Analysis) -> Html {
  var entries: List<(Str, Str)> = [("window", "measuring window"), ("outside", "other cycles")]
  if found.defrost_share is not none { entries.insert(1, ("stretch", "measured defrost stretch")) }
  var parts = List<Html>(), x = left
  for (class, words) in entries + Kind.all.map(kind => (kind.name, kind.legend_label)) {
    parts.push(entry(x, baseline, class, words))
    x += entry_width(words)
  }

  mark = spike_mark(x + swatch_size / 2.0, baseline - 9.0)
  "{parts}{mark}{label(x + words_indent, baseline, "note", "power spike")}"
}

// The entries shrink if there are too many for the row.
pub fn shelves(area: Area, log: TestLog) -> Html {
  var parts = List<Html>(), x = 0.0
  for shelf, name in log.shelf_names {
    parts.push(entry(x, 0.0, shelf_class(shelf), name))
    x += entry_width(name)
  }

  "<g transform='translate({area.left} {area.bottom()}) scale({min(area.width / x, 1.0)})'>{parts}</g>\n"
}

fn entry(x: F64, baseline: F64, class: Str, words: Str) -> Html {
  swatch = Area { left: x, top: baseline - 10.0, width: swatch_size, height: swatch_size }
  "{swatch.draw("solid {class}")}{label(x + words_indent, baseline, "note", words)}"
}

// An estimate, since the viewer picks the font.
fn entry_width(words: Str) -> F64 { words_indent + entry_gap + 6.2 * F64(words.char_count()) }

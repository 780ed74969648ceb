// Chooses among the classes that style.html gives a color. Each kind of disturbance has one too,
// which is its name.
import ./analysis { Analysis }

const shelf_colors = 6  // as many as style.html has

pub fn shelf_class(shelf: Size) -> Text { "shelf{shelf % shelf_colors}" }

// The class that colors a cycle by what became of it, or by whatever disturbed it first.
pub fn cycle_class(found: Analysis, cycle: Size) -> Text {
  if found.is_in_window(cycle) { return "window" }
  match found.cycles[cycle].condition {
    :clean(_) => "outside"
    :disturbed(kinds) => kinds[0].name
  }
}

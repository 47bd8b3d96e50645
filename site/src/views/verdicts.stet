// How a comparison is put into words.
import ../rules/comparison { Comparison, Verdict }
import ../rules/grid
import ./units { centimeters, degrees }

table title(verdict: Verdict) -> Str {
  :cured     => "Stops the dew"
  :helps     => "Helps"
  :moved     => "Moves the cold spot"
  :mixed     => "Helps and hurts"
  :worse     => "Makes it worse"
  :unchanged => "No real change"
}

table tone(verdict: Verdict) -> Literal {
  :cured or :helps => "success"
  :moved or :mixed => "warning"
  :worse           => "danger"
  :unchanged       => "muted"
}

pub view Badge(verdict: Verdict) {
  <span class="badge {tone(verdict)}">{title(verdict)}</span>
}

pub fn explain(found: Comparison) -> Text {
  (from, to) = (degrees(found.from.temperature), degrees(found.to.temperature))
  cells_apart = grid.distance(found.from.cell, found.to.cell).round().to_int_clamped()
  spot = if found.verdict == :moved {
    "The coldest spot is {centimeters(cells_apart)} from where it was, and {change(from, to)}."
  } else {
    "The coldest spot {change(from, to)}."
  }

  "{spot} The count of damp cells {change("{found.damp_before}", "{found.damp_after}")}."
}

fn change(from: Str, to: Str) -> Text {
  if from == to { "stays at {to}" } else { "goes from {from} to {to}" }
}

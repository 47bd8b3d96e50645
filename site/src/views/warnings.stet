// Warns that a drawing can read too warm.
import ../rules/cautions { Caution, cautions_for }
import ../rules/sheet { Sheet }

table warning(caution: Caution) -> Str {
  :slants          => "A slanting wall can read too warm. Draw it upright, or set a safety margin."
  :lies_along_edge => "Wall lies along the picture's edge. No heat gets out there, so it can read too warm. Leave air along it."
}

table title(caution: Caution) -> Str {
  :slants          => "Slanting wall"
  :lies_along_edge => "Along the edge"
}

pub view Warnings(cautions: [Caution]) {
  for caution in cautions {
    <p class="caution alert warning" role="status">{warning(caution)}</p>
  }
}

pub view Flags(drawing: Sheet) {
  live found = cautions_for(drawing)

  for caution in @found {
    <span class="badge warning" data-tip={warning(caution)}>{title(caution)}</span>
  }
}

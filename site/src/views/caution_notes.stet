// Cautions that a drawing can read too warm, as sentences or as badges.
import ../rules/cautions { Caution, cautions_for }
import ../rules/sheet { Sheet }

table explain(caution: Caution) -> Str {
  :slants          => "A slanting wall can read too warm. Draw it upright, or set a safety margin."
  :lies_along_edge => "Wall lies along the picture's edge. No heat gets out there, so it can read too warm. Leave air along it."
}

table title(caution: Caution) -> Str {
  :slants          => "Slanting wall"
  :lies_along_edge => "Along the edge"
}

pub view Cautions(cautions: [Caution]) {
  for caution in cautions {
    <p class="caution alert warning" role="status">{explain(caution)}</p>
  }
}

// These are only worked out while they're showing, since there may be many versions.
pub view CautionBadges(drawing: Sheet) {
  live found = cautions_for(drawing)

  for caution in @found {
    <span class="badge warning" data-tip={explain(caution)}>{title(caution)}</span>
  }
}

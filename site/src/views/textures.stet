// How each material looks. The patterns are drawn once, and textures.css refers to them by id.
import ../drawing/shapes
import ../rules/materials { Material }
import ../rules/sheet { Sheet }

// Each of these repeats in a square of four cells.
table hatching(material: Material) -> Literal {
  :brick             => "M0 0H4M0 2H4M0 4H4M1 0V2M3 2V4"
  :timber            => "M0 .6Q1 .2 2 .6T4 .6M0 1.5Q1 1.2 2 1.5T4 1.5M0 2.7Q1 2.2 2 2.7T4 2.7M0 3.5Q1 3.3 2 3.5T4 3.5"
  :insulation        => "M0 1Q.5 -.6 1 1T2 1T3 1T4 1M0 3Q.5 1.4 1 3T2 3T3 3T4 3"
  :concrete          => "M.6 1.2l.4 -.6l.3 .6zM2.5 3.2l.2 -.6l.5 .4zM2.8 .9h.1M1.9 1.9h.1M.9 3h.1M3.6 1.9h.1"
  :plaster           => "M.4 .5h.01M1.6 1.4h.01M2.5 .6h.01M3.4 1.6h.01M.6 2.4h.01M1.4 3.5h.01M2.6 2.6h.01M3.5 3.4h.01"
  :steel or :glazing => "M0 2L2 0M0 4L4 0M2 4L4 2"
  :gap               => "M.6 1h.8M2.6 3h.8"
  :room or :outdoors => "M0 0"
}

pub view Patterns() {
  <svg class="patterns" aria-hidden="true">
    for material in Material.all {
      <pattern id="texture-{material.name}" width="4" height="4" patternUnits="userSpaceOnUse">
        <rect width="4" height="4"/>
        <path d={hatching(material)}/>
      </pattern>
    }
  </svg>
}

pub view Swatch(material: Material) {
  <svg class="swatch" viewBox="0 0 32 4" preserveAspectRatio="xMinYMin slice" aria-hidden="true">
    <rect class="made-of-{material.name}" width="32" height="4"/>
  </svg>
}

pub view Materials(sheet: Sheet) {
  for material in Material.all {
    <path class="made-of-{material.name}" d={shapes.area(cell => sheet.at(cell) == material)}/>
  }
}

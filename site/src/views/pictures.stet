// The wall, drawn as it's built.
import ../drawing/shapes
import ../rules/grid { side }
import ../state/wall
import ./textures

live borders = shapes.borders(wall.sheet)

pub view Pictures() {
  <div class="pictures">
    <figure>
      <svg id="built" viewBox="0 0 {side} {side}" role="img" aria-label="Materials">
        <textures.Materials sheet={wall.sheet}/>
        <path class="borders" d={@borders}/>
      </svg>
      <figcaption>{wall.junction.description}</figcaption>
    </figure>
  </div>
}

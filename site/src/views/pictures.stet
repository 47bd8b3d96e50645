// The wall is drawn twice: as it's built, and by its temperature.
import ../rules/grid { side }
import ../state/climate
import ../state/results
import ../state/wall
import ./marks
import ./textures
import ./thermal

pub view Pictures() {
  <div class="pictures">
    <figure>
      <Picture id="built" label="Materials"><textures.Materials sheet={wall.sheet}/></Picture>
      <figcaption>{wall.junction.description}</figcaption>
    </figure>
    <figure>
      <Picture id="thermal" label="Temperatures">
        if results.settled is some(report) { <thermal.Temperatures field={report.field}/> }
      </Picture>
      <figcaption><thermal.Scale weather={climate.current}/></figcaption>
    </figure>
  </div>
}

view Picture(id: HtmlName, label: Str, children: view()) {
  <svg id={id} class="picture" viewBox="0 0 {side} {side}" role="img" aria-label={label}>
    children()
    <marks.Outlines/>
    if results.settled is some(report) {
      <marks.Moisture report={report}/>
      if report.coldest() is some(surface) { <marks.ColdSpot surface={surface}/> }
    }
  </svg>
}

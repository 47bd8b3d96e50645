// The temperature along the indoor surface, beside the dew point and the version to beat.
import ../drawing/profile { Profile, unroll }
import ../drawing/shapes
import ../rules/report { Report }
import ../rules/weather { Weather }
import ../state/hand
import ../state/versions
import ./units { centimeters, degrees }

pub view Graph(report: Report) {
  live is_changed = versions.baseline_report?.field.sheet != report.field.sheet
  live profile = unroll(report, if @is_changed { versions.baseline_report } else { none })

  if @profile.cells.is_empty() { return }
  <figure class="graph">
    <figcaption>
      <h2>"Along the indoor surface"</h2>
      <span class="length">"{centimeters(@profile.cells.size)}, unrolled"</span>
      <span class="legend now">"Now"</span>
      if not @profile.before.is_empty() and versions.baseline is some(baseline) {
        <span class="legend before">{baseline.name}</span>
      }
      <span class="legend mold">"Mold"</span>
      <span class="legend dew">"Dew"</span>
    </figcaption>
    <div class="axis">
      <span>{degrees(@profile.highest)}</span><span>{degrees(@profile.lowest)}</span>
    </div>
    <Plot profile={@profile} weather={report.field.weather}/>
  </figure>
}

view Plot(profile: Profile, weather: Weather) {
  live width = profile.cells.size
  live height = profile.highest - profile.lowest

  fn probe(event: PointerEvent) {
    position = (event.x / event.width * F64(@width)).floor().to_int_clamped(0, @width - 1)
    hand.point_at(:pointer(event.id), profile.cells[position])
  }

  (dew_point, mold_point) = (weather.dew_point(), weather.mold_point())

  <svg
    viewBox="0 {-profile.highest} {@width} {@height}"
    preserveAspectRatio="none"
    role="img"
    aria-label="Surface temperatures"
    on.pointermove={probe(event)}
    on.pointerleave={hand.leave()}
  >
    <rect
      class="mold"
      y={(-mold_point).round_to(2)}
      width={@width}
      height={mold_point - dew_point}
    />
    <rect class="dew" y={(-dew_point).round_to(2)} width={@width} height={@height}/>
    <path class="before" d={shapes.lines_through(profile.before)}/>
    <path class="now" d={shapes.lines_through(profile.now)}/>
    if profile.cells.find_where(cell => cell == hand.cursor) is some(position) {
      <path class="pointed" d="M{F64(position) + 0.5} {-profile.highest}v{@height}"/>
    }
  </svg>
}

// The wall as a thermal camera would see it.
import ../drawing/bands { band_count }
import ../drawing/flow { Flow }
import ../drawing/shapes
import ../rules/field { Field }
import ../rules/materials { Material }
import ../rules/weather { Weather }
import ./units { degrees }

pub view Temperatures(field: Field) {
  (warm, cold) = if field.weather.is_warmer_outdoors() {
    (Material.outdoors, Material.room)
  } else {
    (Material.room, Material.outdoors)
  }

  <path class="warm-air" d={shapes.area(cell => field.sheet.at(cell) == warm)}/>
  <path class="cold-air" d={shapes.area(cell => field.sheet.at(cell) == cold)}/>
  <g class="bands">
    for band, path in bands.paths(field) key band {
      (red, green, blue) = bands.color(band)
      <path d={path} fill="rgb({red} {green} {blue})"/>
    }
  </g>
}

pub view FlowLines(flow: Flow) {
  live path = shapes.lines_through(flow.lines)

  <path class="flow-lines" d={@path}/>
  <path class="sparks" d={@path}/>
}

pub view Scale(weather: Weather, watts_a_line: F64?) {
  <div class="scale">
    <span>{degrees(weather.coldest())}</span>
    <svg viewBox="0 0 {band_count} 1" preserveAspectRatio="none" aria-hidden="true">
      for band in 0..band_count {
        (red, green, blue) = bands.color(band)
        <rect x={band} width={band_count - band} height="1" fill="rgb({red} {green} {blue})"/>
      }
    </svg>
    <span>{degrees(weather.warmest())}</span>
    if watts_a_line is some(heat) { <small>"Each line carries {heat.to_fixed(0)} W/m"</small> }
  </div>
}

// What's drawn over a picture of the wall.
import ../drawing/shapes { tag_height, tag_width }
import ../rules/grid { Block, Cell, column_of, row_of, side }
import ../rules/pockets { as_counted }
import ../rules/report { Report, Surface }
import ../state/climate
import ../state/wall
import ./units { degrees }

live borders = shapes.borders(wall.sheet)
live room_label = shapes.label_place(as_counted(wall.sheet), :room)
live outdoor_label = shapes.label_place(wall.sheet, :outdoors)
live is_room_colder = climate.current.is_warmer_outdoors()

pub view Outlines() {
  <path class="borders" d={@borders}/>
  if @room_label is some(place) {
    <text class="air-name" class.on-cold={@is_room_colder} x={place.x} y={place.y}>
      "Room {degrees(climate.current.indoor)}"
    </text>
  }
  if @outdoor_label is some(place) {
    <text class="air-name" class.on-cold={not @is_room_colder} x={place.x} y={place.y}>
      "Outdoors {degrees(climate.current.outdoor)}"
    </text>
  }
}

pub view Moisture(report: Report) {
  <g class="moldy-cells"><Squares cells={report.moldy()} inset={0.2}/></g>
  <g class="damp-cells"><Squares cells={report.damp} inset={0.0}/></g>
}

// The two kinds differ in size as well as in color, for people who can't tell the colors apart.
view Squares(cells: [Cell], inset: F64) {
  for cell in cells {
    <rect
      x={F64(column_of(cell)) + inset}
      y={F64(row_of(cell)) + inset}
      width={1.0 - 2.0 * inset}
      height={1.0 - 2.0 * inset}
      rx="0.3"
    />
  }
}

pub view ColdSpot(surface: Surface, report: Report) {
  live spot = shapes.middle_of(surface.cell)
  live tag = shapes.tag_place(@spot, report.damp + report.moldy())

  <g class="cold-spot">
    <line x1={@spot.x} y1={@spot.y} x2={@tag.x} y2={@tag.y}/>
    <circle cx={@spot.x} cy={@spot.y} r="1.8"/>
    <rect
      x={@tag.x - tag_width / 2.0}
      y={@tag.y - tag_height / 2.0}
      width={tag_width}
      height={tag_height}
      rx={tag_height / 2.0}
    />
    <text x={@tag.x} y={@tag.y}>{degrees(surface.temperature)}</text>
  </g>
}

// This is where the cold spot was before it moved.
pub view OldSpot(cell: Cell) {
  live spot = shapes.middle_of(cell)

  <circle class="old-spot" cx={@spot.x} cy={@spot.y} r="1.8" pathLength="16"/>
  <text
    class="old-spot-name"
    x={@spot.x.clamp(5.0, F64(side) - 5.0)}
    y={@spot.y + if @spot.y > 5.0 { -3.3 } else { 3.3 }}
  >
    "was here"
  </text>
}

pub view Cursor(block: Block) {
  <rect class="cursor" x={block.left} y={block.top} width={block.width()} height={block.height()}/>
}

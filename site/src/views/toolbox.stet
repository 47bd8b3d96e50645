// The materials and tools to paint with.
import icons { Icon }
import ../rules/materials { Material }
import ../rules/stroke { Tool }
import ../state/hand
import ../state/wall
import ./textures { Swatch }
import ./units { centimeters }

pub view Palette() {
  <div class="materials" role="group" aria-label="Material to paint">
    for material in Material.all {
      <button
        class="plain"
        aria-pressed={hand.pen.material == material}
        data-tip={describe(material)}
        on.click={hand.pick_material(material)}
      >
        <Swatch material={material}/>
        {material.label}
      </button>
    }
  </div>
}

fn describe(material: Material) -> Text {
  match material {
    :room => "Stays at the indoor temperature. Use it to erase indoors."
    :outdoors => "Stays at the outdoor temperature. Use it to erase outdoors."
    :glazing => "One cell thick, it acts as modern double glazing."
    :gap => "Two cells thick, it acts as a closed cavity."
    else => "Conducts {material.conductivity} W/(m·K)"
  }
}

pub view Tools() {
  <div class="tools">
    <div class="segmented" role="group" aria-label="Tool">
      for tool in Tool.all {
        <button aria-pressed={hand.pen.tool == tool} on.click={hand.pick_tool(tool)}>
          <ToolIcon tool={tool}/>
          {tool.label}
        </button>
      }
    </div>
    match hand.pen.tool {
      :box => <span class="hint">"Drag over the wall to add a box."</span>
      :fill => <span class="hint">"Pick a piece to change what it's made of."</span>
      :brush => <span class="brush-width">
        <input
          type="range"
          aria-label="Brush width"
          min="1"
          max="10"
          value={hand.pen.width}
          on.input={hand.pick_width(value)}
        />
        {centimeters(hand.pen.width)}
      </span>
    }
    <div class="history">
      <button class="ghost shrinks" disabled={not wall.can_undo} on.click={wall.step_back()}>
        <Icon name={icons.undo_2}/>"Undo"
      </button>
      <button class="ghost shrinks" disabled={not wall.can_redo} on.click={wall.step_forward()}>
        <Icon name={icons.redo_2}/>"Redo"
      </button>
      <button class="ghost shrinks" on.click={wall.redraw(wall.junction.as_built())}>
        <Icon name={icons.rotate_ccw}/>"Start over"
      </button>
    </div>
  </div>
}

view ToolIcon(tool: Tool) {
  match tool {
    :box => <Icon name={icons.square_dashed}/>
    :brush => <Icon name={icons.paintbrush}/>
    :fill => <Icon name={icons.paint_bucket}/>
  }
}

// The keys that work anywhere on the page.
import widgets/shortcuts { Command }
import ../rules/materials { Material }
import ../rules/stroke { Tool }
import ../state/hand
import ../state/wall

pub type Order = use_tool(Tool) | use_material(Material) | undo | redo | cancel

pub const all: List<Command<Order>> = list_commands()

fn list_commands() -> List<Command<Order>> {
  var commands: List<Command<Order>> = [
    Command { id: :use_tool(:box), label: "Box", keys: "x" },
    Command { id: :use_tool(:brush), label: "Brush", keys: "b" },
    Command { id: :use_tool(:fill), label: "Fill", keys: "f" },
    Command { id: :cancel, label: "Cancel a stroke", keys: "escape" },
    Command { id: :undo, label: "Undo", keys: "mod+z" },
    Command { id: :redo, label: "Redo", keys: "mod+shift+z" },
  ]
  for i, material in Material.all {
    commands.push(Command {
      id: :use_material(material),
      label: material.label,
      keys: "{(i + 1) % 10}",
    })
  }

  commands
}

pub fn run(order: Order) {
  match order {
    :use_tool(tool) => hand.pick_tool(tool)
    :use_material(material) => hand.pick_material(material)
    :undo => wall.step_back()
    :redo => wall.step_forward()
    :cancel => wall.cancel_stroke()
  }
}

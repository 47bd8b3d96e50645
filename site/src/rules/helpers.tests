// What the tests of several files share.
import random
import ./field { Field }
import ./grid { Block, cell_at, cells_where }
import ./materials { Material }
import ./report { Report, assess }
import ./sheet { Sheet }
import ./solver { solve }
import ./weather { Weather }

pub const winter = Weather { indoor: 20.0, outdoor: -5.0, humidity: 50 }

// This is 24 cm of brick, with the outdoors on its left. With its films it resists 0.6017 m²·K/W.
// So in winter it passes 41.55 W/m², or 49.86 W/m, and its indoor surface is at 9.61 °C.
pub fn brick_wall() -> Sheet {
  Sheet.filled(:room).plus(:outdoors, columns: (0, 9)).plus(:brick, columns: (10, 21))
}

pub fn report_on(sheet: Sheet, weather: Weather) -> Report {
  assess(Field(sheet, weather, solve(sheet))).report() else panic("it didn't settle")
}

// Paints about half of a block's cells, which makes specks and pieces of every shape.
pub fn speckled(take sheet: Sheet, block: Block, material: Material, seed: u16) -> Sheet {
  var rng = random.new(Int(seed))
  for cell in cells_where(it => block.has(it)) {
    if rng.below(2) == 0 { sheet.paint(Block.between(cell, cell), material) }
  }

  sheet
}

// Gathers each piece of room air in turn, and paints Air gap over it if it's sealed.
pub fn sealed_by_hand(drawing: Sheet) -> Sheet {
  var sheet = drawing, seen = Set<(Int, Int)>()
  for start in cells_where(it => drawing.at(it) == :room) {
    var piece = List<Int>(), waiting: List<(Int, Int)> = [(start % 60, start / 60)], is_open = false
    while waiting.pop() is some((x, y)) {
      if not (0 <= x < 60 and 0 <= y < 60) or drawing.at(cell_at(x, y)) == :outdoors {
        is_open = true
      } else if drawing.at(cell_at(x, y)) == :room and not seen.has((x, y)) {
        seen.add((x, y))
        piece.push(cell_at(x, y))
        waiting.extend([(x - 1, y), (x + 1, y), (x, y - 1), (x, y + 1)])
      }
    }

    if is_open { continue }
    for cell in piece { sheet.paint(Block.between(cell, cell), :gap) }
  }

  sheet
}

// The conductivities are written out again, so that a slip in materials.stet can't change both
// sides of a test. Open air has none.
pub table conductivity_by_hand(material: Material) -> F64? {
  :brick             => 0.77
  :timber            => 0.13
  :insulation        => 0.035
  :concrete          => 2.3
  :plaster           => 0.5
  :steel             => 50.0
  :glazing           => 0.037
  :gap               => 0.22
  :room or :outdoors => none
}

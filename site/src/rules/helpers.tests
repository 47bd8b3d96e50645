// What the tests of several files share.
import random
import ./field { Field }
import ./grid { Block, cell_at, cell_count, cells_where, column_of, row_of, side }
import ./junctions { Junction }
import ./materials { Material }
import ./report { Report, assess }
import ./sheet { Sheet }
import ./solver { solve }
import ./weather { Weather }

pub const winter = Weather { indoor: 20.0, outdoor: -5.0, humidity: 50 }

pub type Solid = Material where it.is_solid()

// This is 24 cm of brick, with the outdoors on its left. With its films it resists 0.6017 m²·K/W.
// So in winter it passes 41.55 W/m², or 49.86 W/m, and its indoor surface is at 9.61 °C.
pub fn brick_wall() -> Sheet {
  Sheet.filled(:room).plus(:outdoors, columns: (0, 9)).plus(:brick, columns: (10, 21))
}

// Your own has a block on its indoor side, with a hollow in it that opens by a mouth of 8 cm.
pub fn niche() -> Sheet {
  Junction.own.as_built()
    .plus(:brick, columns: (38, 50), rows: (20, 40))
    .plus(:room, columns: (40, 46), rows: (25, 35))
    .plus(:room, columns: (47, 50), rows: (29, 32))
}

// The wall is where `across` times the column plus `down` times the row is from `first` to `last`.
pub fn slanting_wall(across: Int, down: Int, first: Int, last: Int) -> Sheet {
  height = List.filled_by(cell_count, cell => across * column_of(cell) + down * row_of(cell))
  var sheet = Sheet.filled(:brick)
  sheet.paint_cells(cells_where(cell => height[cell] < first), :outdoors)
  sheet.paint_cells(cells_where(cell => height[cell] > last), :room)
  sheet
}

pub fn report_on(sheet: Sheet, weather: Weather) -> Report {
  assess(Field(sheet, weather, solve(sheet))).report() else panic("it didn't settle")
}

pub type Mirror = left_to_right | top_to_bottom | diagonal

pub fn mirrored(sheet: Sheet, mirror: Mirror) -> Sheet {
  letters = List.filled_by(cell_count, cell => {
    (column, row) = (column_of(cell), row_of(cell))
    sheet.at(match mirror {
      :left_to_right => cell_at(side - 1 - column, row)
      :top_to_bottom => cell_at(column, side - 1 - row)
      :diagonal => cell_at(row, column)
    }).letter
  })

  Sheet.read(letters.utf8_lossy()) else panic("it isn't a sheet")
}

// Paints about half of a block's cells, which makes specks and pieces of every shape.
pub fn speckled(take sheet: Sheet, block: Block, material: Material, seed: u16) -> Sheet {
  var rng = random.new(Int(seed))
  for cell in cells_where(it => block.has(it)) {
    if rng.below(2) == 0 { sheet.paint(Block.between(cell, cell), material) }
  }

  sheet
}

// Gathers each piece of room air in turn, and paints Air gap over it if it's sealed.
pub fn sealed_by_hand(drawing: Sheet) -> Sheet {
  var sheet = drawing, seen = Set<(Int, Int)>()
  for start in cells_where(it => drawing.at(it) == :room) {
    var piece = List<Int>(), waiting: List<(Int, Int)> = [(start % 60, start / 60)], is_open = false
    while waiting.pop() is some((x, y)) {
      if not (0 <= x < 60 and 0 <= y < 60) or drawing.at(cell_at(x, y)) == :outdoors {
        is_open = true
      } else if drawing.at(cell_at(x, y)) == :room and not seen.has((x, y)) {
        seen.add((x, y))
        piece.push(cell_at(x, y))
        waiting.extend([(x - 1, y), (x + 1, y), (x, y - 1), (x, y + 1)])
      }
    }

    if is_open { continue }
    for cell in piece { sheet.paint(Block.between(cell, cell), :gap) }
  }

  sheet
}

// Tries every square of Air gap, and returns the side of the largest that each cell is in.
pub fn widths_by_hand(sheet: Sheet) -> List<Int> {
  var widths = List.filled(3600, 0)
  for start in cells_where(it => sheet.at(it) == :gap) {
    var square = List<Int>()
    for reach in 0..60 - max(start % 60, start / 60) {
      rim = List.filled_by(reach + 1, i => start + reach + 60 * i)
        + List.filled_by(reach, i => start + i + 60 * reach)
      if rim.any(it => sheet.at(it) != :gap) { break }
      square.extend(rim)
      for cell in square { widths[cell] = max(widths[cell], reach + 1) }
    }
  }

  widths
}

// The conductivities are written out again, so that a slip in materials.stet can't change both
// sides of a test. Open air has none.
pub table conductivity_by_hand(material: Material) -> F64? {
  :brick             => 0.77
  :timber            => 0.13
  :insulation        => 0.035
  :concrete          => 2.3
  :plaster           => 0.5
  :steel             => 50.0
  :glazing           => 0.037
  :gap               => 0.22
  :room or :outdoors => none
}

// This is the indoor surface resistance, in m²·K/W.
pub fn film_by_hand(material: Material) -> F64 {
  if material == :glazing { 0.13 } else { 0.25 }
}

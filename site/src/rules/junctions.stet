// The junctions that the page starts with, each with some repairs that people often try.
import json { Json }
import ./sheet { Sheet }
import ./shelf { Shelf, Version }

pub table Junction | label: Str     | description: Str {
  corner           | "Corner"       | "An outside corner of solid brick, seen from above."
  window           | "Window"       | "The side of a window in a brick wall, seen from above."
  balcony          | "Balcony"      | "A floor that runs out as a balcony, seen from the side."
  frame            | "Timber frame" | "A timber wall with a steel post in it, seen from above."
  own              | "Your own"     | "A plain wall, for you to turn into your own junction."
}

pub Junction is Json

pub fn Junction.first_shelf(self) -> Shelf {
  if self == :own { return Shelf([]) }
  Shelf([Version { name: "As built", sheet: @as_built() }] + @repairs())
}

pub fn Junction.as_built(self) -> Sheet {
  match self {
    :corner => corner()
    :window => window()
    :balcony => balcony()
    :frame => frame()
    :own => Sheet.filled(:room).plus(:outdoors, columns: (0, 19)).plus(:brick, columns: (20, 37))
  }
}

pub fn Junction.repairs(self) -> List<Version> {
  match self {
    :corner => corner_repairs()
    :window => window_repairs()
    :balcony => balcony_repairs()
    :frame => frame_repairs()
    :own => []
  }
}

fn corner() -> Sheet {
  Sheet.filled(:outdoors)
    .plus(:brick, columns: (9, 59), rows: (9, 59))
    .plus(:plaster, columns: (24, 59), rows: (24, 59))
    .plus(:room, columns: (25, 59), rows: (25, 59))
}

fn corner_repairs() -> List<Version> {
  patched = corner()
    .plus(:insulation, columns: (25, 39), rows: (25, 26))
    .plus(:insulation, columns: (25, 26), rows: (25, 36))
  wrapped = corner()
    .plus(:insulation, columns: (5, 59), rows: (5, 8))
    .plus(:insulation, columns: (5, 8), rows: (5, 59))
  [
    Version { name: "Patch in the corner", sheet: patched },
    Version { name: "Insulated outside", sheet: wrapped },
  ]
}

fn window() -> Sheet {
  Sheet.filled(:room)
    .plus(:outdoors, rows: (0, 24))
    .plus(:brick, columns: (0, 33), rows: (20, 37))
    .plus(:plaster, columns: (0, 34), rows: (38, 38))
    .plus(:plaster, columns: (34, 34), rows: (28, 38))
    .plus(:timber, columns: (34, 38), rows: (24, 27))
    .plus(:glazing, columns: (39, 59), rows: (25, 25))
}

fn window_repairs() -> List<Version> {
  lined = window().plus(:insulation, columns: (0, 34), rows: (39, 41))
  returned = lined.plus(:insulation, columns: (35, 36), rows: (28, 41))
  wrapped = window()
    .plus(:insulation, columns: (0, 38), rows: (16, 19))
    .plus(:insulation, columns: (34, 38), rows: (20, 23))
  [
    Version { name: "Wall lined inside", sheet: lined },
    Version { name: "Lined up to the frame", sheet: returned },
    Version { name: "Insulated over the frame", sheet: wrapped },
  ]
}

fn balcony() -> Sheet {
  Sheet.filled(:room)
    .plus(:outdoors, columns: (0, 19))
    .plus(:brick, columns: (20, 32))
    .plus(:plaster, columns: (33, 33))
    .plus(:concrete, rows: (25, 34))
}

fn balcony_repairs() -> List<Version> {
  lined = balcony()
    .plus(:insulation, columns: (34, 36), rows: (0, 24))
    .plus(:insulation, columns: (34, 36), rows: (35, 59))
  broken = balcony().plus(:insulation, columns: (16, 19))
  [
    Version { name: "Walls lined inside", sheet: lined },
    Version { name: "Insulated through the slab", sheet: broken },
  ]
}

fn frame() -> Sheet {
  Sheet.filled(:room)
    .plus(:outdoors, rows: (0, 24))
    .plus(:timber, rows: (25, 25))
    .plus(:insulation, rows: (26, 33))
    .plus(:plaster, rows: (34, 34))
    .plus(:timber, columns: (9, 11), rows: (26, 33))
    .plus(:steel, columns: (33, 41), rows: (26, 26))
    .plus(:steel, columns: (37, 37), rows: (26, 33))
    .plus(:steel, columns: (33, 41), rows: (33, 33))
}

fn frame_repairs() -> List<Version> {
  patched = frame().plus(:insulation, columns: (35, 39), rows: (35, 35))
  sheathed = frame().plus(:insulation, rows: (22, 24))
  [
    Version { name: "Strip over the post", sheet: patched },
    Version { name: "Insulated outside", sheet: sheathed },
  ]
}

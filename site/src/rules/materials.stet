// What a cell can be painted with.

// A conductivity is in W/(m·K), and is a typical design value. The two kinds of open air have
// none, since each is held at its own temperature. Glazing and an air gap aren't really solid, so
// theirs make 2 cm of glazing act as a double pane with U = 1.4, and 4 cm of gap as a closed
// cavity. A wider cavity conducts better, as conduction.stet says.
//
// The letters are how drawings are saved, so they must never change.
pub table Material | label: Str    | letter: u8 | conductivity: F64 {
  brick            | "Brick"       | 'b'        | 0.77
  timber           | "Timber"      | 't'        | 0.13
  insulation       | "Insulation"  | 'i'        | 0.035
  concrete         | "Concrete"    | 'c'        | 2.3
  plaster          | "Plaster"     | 'p'        | 0.5
  steel            | "Steel"       | 's'        | 50.0
  glazing          | "Glazing"     | 'g'        | 0.037
  gap              | "Air gap"     | 'a'        | 0.22
  room             | "Room air"    | 'r'        | 0.0
  outdoors         | "Outdoor air" | 'o'        | 0.0
}

pub fn Material.is_air(self) -> Bool { self is :room | :outdoors }

pub fn Material.is_solid(self) -> Bool { not @is_air() }

// A slow second opinion on the temperatures, which shares no physics with the page. The page keeps
// a temperature in the middle of each 2 cm cell. This splits the cells into small squares and keeps
// one at each of their corners, so it reads the very tip of a corner in the wall.
import ./grid { cell_at }
import ./helpers { brick_wall, conductivity_by_hand, film_by_hand, sealed_by_hand, widths_by_hand }
import ./materials { Material }
import ./sheet { Sheet }

// These are for 20 °C indoors and −5 °C outdoors. The heat is in W/m.
pub data Opinion { coldest: F64, heat: F64 }

// Each link is in W/(m·K).
type Link { from: Size, to: Size, strength: F64 }
type Network { links: List<Link>, to_room: List<F64>, to_outdoors: List<F64> }

// Each cell is split into `splits` by `splits` squares.
pub fn second_opinion(sheet: Sheet, splits: Int) -> Opinion {
  network = network_of(sealed_by_hand(sheet), splits)
  var opinion = Opinion { coldest: 20.0, heat: 0.0 }
  for node, temperature in network.temperatures() {
    if network.to_room[node] == 0.0 { continue }
    opinion.coldest = min(opinion.coldest, temperature)
    opinion.heat += network.to_room[node] * (20.0 - temperature)
  }

  opinion
}

// Half of a square conducts along each of its sides, and each end of a side has half of its film.
fn network_of(sheet: Sheet, splits: Int) -> Network {
  (squares, half_side) = (60 * splits, 0.01 / F64(splits))
  widths = widths_by_hand(sheet)
  unlinked = List.filled((squares + 1) * (squares + 1), 0.0)
  var network = Network { links: [], to_room: unlinked, to_outdoors: unlinked }
  for y in 0..squares {
    for x in 0..squares {
      cell = cell_at(x / splits, y / splits)
      listed = conductivity_by_hand(sheet.at(cell)) else continue
      conductivity = listed * max(1.0, 0.02 * F64(widths[cell]) / 0.04)
      (top, bottom) = (y * (squares + 1) + x, (y + 1) * (squares + 1) + x)
      sides = [
        (top, top + 1, x, y - 1), (bottom, bottom + 1, x, y + 1),
        (top, bottom, x - 1, y), (top + 1, bottom + 1, x + 1, y),
      ]
      for (from, to, beyond_x, beyond_y) in sides {
        network.links.push(Link { from, to, strength: conductivity / 2.0 })
        if not (0 <= beyond_x < squares and 0 <= beyond_y < squares) { continue }
        beyond: Material = sheet.at(cell_at(beyond_x / splits, beyond_y / splits))
        for node in [from, to] {
          if beyond == :room {
            network.to_room[node] += half_side / film_by_hand(sheet.at(cell))
          }

          if beyond == :outdoors { network.to_outdoors[node] += half_side / 0.04 }
        }
      }
    }
  }

  network
}

// Returns the heat that each node would lose at these temperatures, if both airs were at 0 °C.
fn Network.losses(self, temperatures: [F64]) -> List<F64> {
  var lost =
    List.filled_by(temperatures.size, i => (@to_room[i] + @to_outdoors[i]) * temperatures[i])
  for link in @links {
    heat = link.strength * (temperatures[link.from] - temperatures[link.to])
    lost[link.from] += heat
    lost[link.to] -= heat
  }

  lost
}

// This is the method of conjugate gradients, with each node's error scaled by its links.
fn Network.temperatures(self) -> List<F64> {
  count = @to_room.size
  var scales = List.filled_by(count, i => @to_room[i] + @to_outdoors[i])
  for link in @links {
    scales[link.from] += link.strength
    scales[link.to] += link.strength
  }

  nodes = List.filled_by(count, i => i).filter(i => scales[i] > 0.0)
  var errors = List.filled_by(count, i => 20.0 * @to_room[i] - 5.0 * @to_outdoors[i])
  var temperatures = List.filled(count, 0.0), heading = List.filled(count, 0.0)
  var last_size = 1.0
  loop {
    size = nodes.sum(i => errors[i] * errors[i] / scales[i])
    if size < 1e-12 { return temperatures }
    for i in nodes {
      heading[i] = errors[i] / scales[i] + size / last_size * heading[i]
    }

    lost = @losses(heading)
    stride = size / nodes.sum(i => heading[i] * lost[i])
    for i in nodes {
      temperatures[i] += stride * heading[i]
      errors[i] -= stride * lost[i]
    }

    last_size = size
  }
}

test "the second opinion matches a flat wall's sum by hand" {
  opinion = second_opinion(brick_wall(), each(1, 3))
  flux = 25.0 / (0.04 + 0.24 / 0.77 + 0.25)
  expect opinion.coldest.is_near(20.0 - flux * 0.25, 1e-4)
    and opinion.heat.is_near(flux * 1.2, 1e-3)
}

// Where everyone stands in the picture.
import ../rules/playing { Musician }

pub const players_in_row = 6
const spacing = 108
const ground = 304
const rack = 228

pub data Spot { x: Int, y: Int }

pub fn Spot.is_on_rack(self) -> Bool { @y == rack }

// The founders stand in front, and recruits stand on a rack behind them, in the gaps. The
// drillmaster has a stand of his own, in line with the rack. At a gig, the crew line up in the
// middle.
pub fn spot_of(musician: Musician, crew_on_stage: [Int] = []) -> Spot {
  if musician == :drillmaster { return Spot { x: 320, y: rack } }
  :player(id) = musician else return Spot { x: 262, y: ground }
  if crew_on_stage.find(id) is some(position) {
    return Spot { x: 600 + (2 * position + 1 - crew_on_stage.size) * spacing / 2, y: ground }
  }

  x = 378 + id % players_in_row * spacing
  if id < players_in_row { Spot { x, y: ground } } else { Spot { x: x + spacing / 2, y: rack } }
}

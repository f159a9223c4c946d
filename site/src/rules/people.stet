// The people of the hill who might play in the band.
import json { Json }

// `attention` is how many new beats someone catches in a lesson, and `slip_percent` is the chance
// that they mishear each one on well-tuned pans.
pub table Ear | attention: Int | slip_percent: Int {
  fair        | 4              | 10
  good        | 6              | 6
  sharp       | 8              | 3
}

// `seats` is how many pupils someone can teach at once. `fee` is what it costs to recruit them.
pub table Person | label: Str | trade: Str         | ear: Ear | seats: Int | fee: Int {
  boysie         | "Boysie"   | "retired welder"   | :good    | 3          | 0
  asha           | "Asha"     | "nursing student"  | :sharp   | 2          | 0
  kerwin         | "Kerwin"   | "maxi-taxi driver" | :fair    | 2          | 0
  marva          | "Marva"    | "market vendor"    | :good    | 2          | 0
  dexter         | "Dexter"   | "barber"           | :fair    | 1          | 0
  keisha         | "Keisha"   | "schoolgirl"       | :sharp   | 1          | 0
  ravi           | "Ravi"     | "doubles vendor"   | :good    | 1          | 150
  yvonne         | "Yvonne"   | "choir leader"     | :sharp   | 3          | 450
  junior         | "Junior"   | "footballer"       | :fair    | 1          | 80
  mei            | "Mei"      | "baker"            | :sharp   | 1          | 250
  winston        | "Winston"  | "headmaster"       | :fair    | 3          | 200
  camille        | "Camille"  | "costume maker"    | :good    | 2          | 220
  anil           | "Anil"     | "tassa drummer"    | :sharp   | 2          | 350
  odette         | "Odette"   | "postwoman"        | :fair    | 2          | 120
  selwyn         | "Selwyn"   | "fisherman"        | :good    | 3          | 320
}

pub Person is Json

// The arranger makes up the tune and is the first to teach it. She doesn't play in the band.
pub const arranger_name = "Miss Pearl"

// The drillmaster is hired by the evening, to mend mistakes. He doesn't play in the band either.
pub const drillmaster_name = "Drillmaster"

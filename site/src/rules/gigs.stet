// The season's calendar, and the paid work that's offered in it.
import random
import ./band { Band }

pub const evenings_in_season = 12
const gigs_in_season = 6

// Nobody has anything to play before the third evening.
const first_gig_evening = 2

const occasions: List<Text> = [
  "Wedding in Belmont", "Cruise ship welcome", "Hotel pool deck", "Bank's all-inclusive fete",
  "Church harvest", "Cricket at the Oval", "Embassy garden party", "Rum shop birthday",
  "Mas camp launch", "Airport arrivals hall",
]

// Evenings are counted from 0.
pub data Gig { evening: Int, occasion: Text, players: Int, fee: Int } where players > 0 and fee > 0

// Who the gig would take. It's empty if too few can perform.
pub fn Gig.crew(self, band: Band) -> List<Int> {
  claim result.size == if band.best_teachers().size < @players { 0 } else { @players }
  claim every id in result { band.has_pan(id) }
  claim every later in 0..result.size {
    every earlier in 0..later { result[earlier] != result[later] }
  }

  // Nobody who could have gone instead has more beats right than someone who goes.
  claim every goes in result {
    every id, stays in band.players {
      result.has(id)
        or not stays.can_perform()
        or stays.right_count() <= band.players[goes].right_count()
    }
  }

  best = band.best_teachers()
  if best.size < @players { [] } else { best[..@players] }
}

// Gigs grow larger and pay better as Carnival nears.
pub fn gigs_offered(seed: Int) -> List<Gig> {
  var rng = random.stream(seed, -1)
  open_evenings =
    List.filled_by(evenings_in_season - first_gig_evening - 1, n => first_gig_evening + 1 + n)
  evenings = [first_gig_evening] + rng.sample(open_evenings, gigs_in_season - 1).sorted()
  names = rng.sample(occasions, gigs_in_season)

  var gigs = List<Gig>()
  for at, evening in evenings {
    players = 2 + (at + rng.below(2)) / 3
    fee = players * 10 * (rng.between(15, 22) + evening / 2)
    gigs.push(Gig { evening, occasion: names[at], players, fee })
  }

  gigs
}

pub fn gig_on(seed: Int, evening: Int) -> Gig? {
  gigs_offered(seed).first_where(gig => gig.evening == evening)
}

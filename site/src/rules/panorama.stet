// The competition that ends each season.
import json { Json }
import random
import ./judges { Card }

pub const band_name = "Breadfruit Hill Steel"

// Even the last band wins enough for a pan, so no band is ever stuck without one.
pub const prizes = [3000, 2200, 1600, 1100, 750, 500]

// Scores are in tenths of a point. Each rival aims for a little more every year, up to its peak.
table Rival | label: Str              | first_score: Int | peak: Int {
  comets    | "Harbour Comets"        | 760              | 860
  ironwood  | "Ironwood Symphony"     | 690              | 800
  firefly   | "Firefly Serenaders"    | 600              | 720
  tamarind  | "Tamarind Valley Stars" | 490              | 620
  breakers  | "North Coast Breakers"  | 340              | 500
}

pub data Entry { name: Text, score: Int }

pub fn rivals(seed: Int, year: Int) -> List<Entry> {
  claim result.size == prizes.size - 1

  var rng = random.stream(seed, -3)
  luck = List.filled_by(Rival.all.size, _ => rng.between(-15, 15))
  Rival.all.map(rival => Entry {
    name: rival.label,
    score: min(rival.first_score + 50 * (year - 1), rival.peak) + luck[Int(rival)],
  })
}

// Bands that tie share the higher placing.
pub fn placing_of(score: Int, field: [Entry]) -> Int {
  1 + field.count(other => other.score > score)
}

pub fn prize_for(placing: Int) -> Int { prizes[placing - 1] }

pub data Standing { placing: Int, name: Text, score: Int, prize: Int }

pub fn standings(score: Int, others: [Entry]) -> List<Standing> {
  field = [Entry { name: band_name, score }] + others
  field.sorted_by(entry => -entry.score).map(entry => {
    placing = placing_of(entry.score, field)
    Standing { placing, name: entry.name, score: entry.score, prize: prize_for(placing) }
  })
}

// How one year ended.
pub data Verdict { title: Text, players: Int, card: Card, placing: Int }
  where 1 <= placing <= prizes.size

pub Verdict is Json { placing as "place" }

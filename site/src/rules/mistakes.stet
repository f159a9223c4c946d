// Traces each mistake in the band back to the player who first misheard it.
import ./band { Band }
import ./memory { Slip }
import ./tune { Phrase, beats_in_phrase }

// `carriers` are the players who play it today, which needn't include the one who began it.
pub data Mistake { phrase: Phrase, beat: Int, slip: Slip, carriers: List<Int> }

fn mistakes_at(band: Band, phrase: Phrase, beat: Int) -> List<Mistake> {
  var carriers = Map<Slip, List<Int>>()
  for id, player in band.players {
    if player.memory(phrase).beats.get(beat) is some(:wrong(slip)) {
      carriers.get_or_insert(slip, []).push(id)
    }
  }

  carriers.map((slip, ids) => Mistake { phrase, beat, slip, carriers: ids })
}

// The most widely spread comes first.
pub fn mistakes_in(band: Band) -> List<Mistake> {
  var found = List<Mistake>()
  for phrase in Phrase.all {
    for beat in 0..beats_in_phrase { found.append(mistakes_at(band, phrase, beat)) }
  }

  found.sorted_by(mistake => -mistake.carriers.size)
}

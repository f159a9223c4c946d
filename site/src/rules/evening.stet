// One evening in the yard: what everyone learns, and the wear on their pans.
import json { Json }
import random
import ./band { Band, Drift, Player }
import ./memory { Beat, Memory, Slip, flawless }
import ./plan { Pairing, Plan }
import ./playing { Musician }
import ./tune { Phrase, beats_in_phrase }

const private_lesson_bonus = 2
const drift_for_each_percent = 10
const phrases_drilled_alone = 3
const beats_mended = 3
const beats_mended_on_sour_pan = 1
const yard_wear: Drift = 2
const gig_wear: Drift = 8

// `band` is the band as the evening began. What happens follows from these four, so an evening can
// be heard again from them.
pub type Evening {
  seed: Int,
  pub readonly number: Int,
  pub readonly band: Band,
  pub readonly plan: Plan,
}
  claim @plan.fits(@band)

pub Evening is Json

pub fn Evening.new(seed: Int, number: Int, band: Band, plan: Plan) -> Evening {
  proved require plan.fits(band)

  Evening { seed, number, band, plan }
}

// A place in the sectional doesn't count, since nothing is learned or misheard there.
pub fn Evening.teaches(self, pupil: Int, phrase: Phrase) -> Bool {
  @plan.pairings.any(
    pairing => pairing.pupil == pupil and pairing.phrase == phrase and not pairing.is_place()
  )
}

pub fn shown_by(band: Band, teacher: Musician, phrase: Phrase) -> Memory {
  // A player can show only what they remember themselves, and the others have it all right.
  claim if teacher is :player(id) {
    result == band.players[id].memories[Int(phrase)]
  } else {
    result.beats.size == beats_in_phrase and result.beats.all(beat => beat == :right)
  }

  if teacher is :player(id) { band.players[id].memory(phrase) } else { flawless }
}

fn drift_of(band: Band, musician: Musician) -> Int {
  if musician is :player(id) { band.players[id].pan?.drift else 0 } else { 0 }
}

// A note is harder to catch when either pan is out of tune.
pub fn slip_percent(band: Band, pairing: Pairing) -> Int {
  drift = drift_of(band, pairing.teacher) + drift_of(band, :player(pairing.pupil))
  band.players[pairing.pupil].person.ear.slip_percent + drift / drift_for_each_percent
}

// Whether this player's first three wrong beats have been put right, or just the first if their pan
// is over 30 cents out, and the phrase is otherwise as it was.
spec fn is_mended(player: Player, phrase: Phrase, now: Memory) -> Bool {
  had = player.memory(phrase).beats
  most = if player.pan is some(pan) and pan.drift > 30 { 1 } else { 3 }
  now.beats.size == had.size and every at, beat in had {
    now.beats[at]
      == if had[..at].count(earlier => earlier != :right) < most { :right } else { beat }
  }
}

// What a player knows once the drillmaster has been over a phrase with them.
fn after_sectional(player: Player, phrase: Phrase) -> Memory {
  claim is_mended(player, phrase, result)

  is_sour = player.pan is some(pan) and pan.is_sour()
  player.memory(phrase).mended(if is_sour { beats_mended_on_sour_pan } else { beats_mended })
}

// The beats that a place would put right, counting from 0.
pub fn mended_by(band: Band, place: Pairing) -> List<Int> {
  player = band.players[place.pupil]
  (had, has) = (player.memory(place.phrase).beats, after_sectional(player, place.phrase).beats)
  List.filled_by(had.size, at => at).filter(at => had[at] != has[at])
}

// What a pupil knows afterward. `as_heard` is how each beat reaches them if it's played right.
fn learned(band: Band, pairing: Pairing, is_private: Bool, as_heard: [Beat]) -> Memory {
  pupil = band.players[pairing.pupil]
  if pairing.is_place() { return after_sectional(pupil, pairing.phrase) }
  attention = pupil.attention() + if is_private { private_lesson_bonus } else { 0 }
  pupil.memory(pairing.phrase)
    .taught(shown_by(band, pairing.teacher, pairing.phrase), attention, as_heard)
}

// What a pupil would know after this pairing if they misheard nothing.
pub fn at_best(band: Band, pairing: Pairing, is_private: Bool) -> Memory {
  learned(band, pairing, is_private, flawless.beats)
}

// What a pairing is listed with, whether it's in this plan already or could be added to it.
pub fn hoped_for(band: Band, plan: Plan, pairing: Pairing) -> Memory {
  at_best(band, pairing, plan.is_private(pairing))
}

fn Evening.as_heard(self, pairing: Pairing) -> List<Beat> {
  claim every beat in result {
    if beat is :wrong(slip) { slip.by == pairing.pupil and slip.evening == @number }
  }

  // Nobody mishears the drillmaster.
  if pairing.is_place() { return flawless.beats }
  var rng = random.stream(@seed, @number * 100 + pairing.pupil)
  var beats = List<Beat>()
  for _ in 0..beats_in_phrase {
    slip = Slip { shift: [-2, -1, 1, 2][rng.below(4)], by: pairing.pupil, evening: @number }
    beats.push(if rng.below(100) < slip_percent(@band, pairing) { :wrong(slip) } else { :right })
  }

  beats
}

// What the pupil of one of this evening's pairings knows afterward.
pub fn Evening.outcome(self, pairing: Pairing) -> Memory {
  spec known = @band.players[pairing.pupil].memory(pairing.phrase).beats
  spec teachers = shown_by(@band, pairing.teacher, pairing.phrase).beats

  // A new beat is one that the teacher knows, and if they have it wrong then so does the pupil.
  claim every at in known.size..result.beats.size {
    teachers.get(at) is some(beat) and (beat == :right or result.beats[at] == beat)
  }

  // No beat is forgotten, and one changes only to the teacher's, so a mistake never mends itself.
  claim every at, beat in known {
    result.beats.get(at) is some(now) and (now == beat or teachers.get(at) == now)
  }

  // Each mistake is an old one, the teacher's, or tonight's with this pupil's name on it.
  claim every at, beat in result.beats {
    if beat is :wrong(slip) {
      known.get(at) == beat
        or teachers.get(at) == beat
        or (slip.by == pairing.pupil and slip.evening == @number)
    }
  }

  // A first lesson always teaches something, if the teacher has anything to show.
  claim if not pairing.is_place() and known.is_empty() and not teachers.is_empty() {
    not result.beats.is_empty()
  }

  claim if pairing.is_place() {
    is_mended(@band.players[pairing.pupil], pairing.phrase, result)
  }

  learned(@band, pairing, @plan.is_private(pairing), @as_heard(pairing))
}

pub fn Evening.in_yard(self) -> List<Int> { @plan.in_yard(@band) }

// Everyone in the yard drills their shakiest phrase, besides any that they teach or learn. Someone
// who's in no pairing has time for more.
fn Evening.drills(self, id: Int) -> List<Phrase> {
  player = @band.players[id]
  paired_on = @plan.pairings.first_where(pairing => pairing.involves(id))?.phrase
  var shakiest =
    Phrase.all.filter(phrase => player.memory(phrase).is_started() and paired_on != phrase)
  shakiest.sort_by(phrase => Int(player.memory(phrase).grip))
  shakiest.truncate(if paired_on is none { phrases_drilled_alone } else { 1 })
  if paired_on is some(phrase) { shakiest.push(phrase) }
  shakiest
}

fn Evening.memory_after(self, id: Int, phrase: Phrase) -> Memory {
  had = @band.players[id].memory(phrase)
  if not @band.has_pan(id) or @plan.crew.has(id) { return had }
  if @plan.pairing_for(id) is some(pairing) and pairing.phrase == phrase {
    return @outcome(pairing)
  }

  if @drills(id).has(phrase) { had.drilled() } else { had }
}

// Whether these have the same beats, except for any wrong ones that have turned right.
spec fn is_no_worse(had: Memory, has: Memory) -> Bool {
  has.beats.size == had.beats.size
    and every at, beat in has.beats { beat == :right or beat == had.beats[at] }
}

pub fn Evening.band_after(self) -> Band {
  claim result.players.size == @band.players.size

  // Everyone goes home with the pan that they came with.
  claim every id, player in @band.players {
    result.players[id].person == player.person
      and result.players[id].pan?.number == player.pan?.number
      and result.players[id].pan?.voice == player.pan?.voice
      and result.players[id].pan?.is_chromed == player.pan?.is_chromed
  }

  // Each pan takes one evening's wear, which is more at a gig.
  claim every id, player in @band.players {
    result.players[id].pan
      == player.pan.map(pan => pan.knocked(if @plan.crew.has(id) { 8 } else { 2 }))
  }

  // Beats change only by a lesson or a place in that very phrase, and each has its outcome.
  claim every id, player in @band.players {
    every phrase: Phrase {
      result.players[id].memory(phrase).beats == player.memory(phrase).beats
        or any pairing in @plan.pairings { pairing.pupil == id and pairing.phrase == phrase }
    }
  }

  claim every pairing in @plan.pairings {
    result.players[pairing.pupil].memory(pairing.phrase) == @outcome(pairing)
  }

  claim every pairing in @plan.pairings {
    if pairing.teacher == :drillmaster {
      is_mended(
        @band.players[pairing.pupil],
        pairing.phrase,
        result.players[pairing.pupil].memory(pairing.phrase),
      )
    }
  }

  // Without a lesson in a phrase, nobody gains or loses a beat of it, or comes by a mistake.
  claim every id, player in @band.players {
    every phrase: Phrase {
      @teaches(id, phrase) or is_no_worse(player.memory(phrase), result.players[id].memory(phrase))
    }
  }

  // A mistake is one that somebody already had on that beat, or began in a lesson tonight.
  claim every id, player in result.players {
    every phrase: Phrase {
      every at, beat in player.memory(phrase).beats {
        if beat is :wrong(slip) {
          (any source in @band.players { source.memory(phrase).beats.get(at) == beat })
            or (slip.by == id and slip.evening == @number and @teaches(id, phrase))
        }
      }
    }
  }

  // A teacher ends the evening with the very beats that they showed.
  claim every pairing in @plan.pairings {
    if pairing.teacher is :player(id) {
      result.players[id].memory(pairing.phrase).beats
        == @band.players[id].memory(pairing.phrase).beats
    }
  }

  // Whoever is at the gig, or has no pan, gets nothing from the rehearsal.
  claim every id, player in @band.players {
    if @plan.crew.has(id) or player.pan is none {
      every phrase: Phrase { result.players[id].memory(phrase) == player.memory(phrase) }
    }
  }

  memories = @band.ids().map(id => Phrase.all.map(phrase => @memory_after(id, phrase)))
  wear = @band.ids().map(id => if @plan.crew.has(id) { gig_wear } else { yard_wear })
  @band.after_playing(memories, wear)
}

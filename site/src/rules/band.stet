// The players, their pans and what they know.
import json { Json }
import ./memory { Memory }
import ./people { Person }
import ./tune { Phrase, Voice, phrase_count }

pub const most_players = 12
pub const worst_drift = 60
pub const sour_cents = 30
const seasons_that_help = 3
const rainy_season_wear: Drift = 20

// How far a pan's worst note is out of tune, in hundredths of a semitone.
pub type Drift = Int where 0 <= it <= worst_drift

// `number` is painted on the pan's skirt, and tells it from every other.
pub data Pan { number: Int, voice: Voice, drift: Drift = 0, is_chromed: Bool = false }

pub fn Pan.is_sour(self) -> Bool { @drift > sour_cents }

// A chromed pan holds its tuning twice as well.
pub fn Pan.knocked(self, cents: Drift) -> Pan {
  Pan { ..self, drift: min(@drift + if @is_chromed { cents / 2 } else { cents }, worst_drift) }
}

// `seasons` counts the years that they've finished with the band.
pub data Player { person: Person, pan: Pan? = none, memories: List<Memory>, seasons: Size = 0 }
  where memories.size == phrase_count

pub fn Player.new(person: Person, pan: Pan? = none) -> Player {
  Player { person, pan, memories: List.filled(phrase_count, Memory {}) }
}

pub fn Player.name(self) -> Text { @person.label }

// How many new beats they catch in a lesson. Each of their first few seasons adds one.
pub fn Player.attention(self) -> Int { @person.ear.attention + min(@seasons, seasons_that_help) }

pub fn Player.memory(self, phrase: Phrase) -> read Memory { @memories[Int(phrase)] }

pub fn Player.right_count(self) -> Int {
  claim result == @memories.sum(memory => memory.beats.count(beat => beat is not :wrong(_)))

  @memories.sum(memory => memory.right_count())
}

// Whether they could go on a stage.
pub fn Player.can_perform(self) -> Bool {
  claim result == (@pan is not none and any memory in @memories { memory.beats.size > 0 })

  @pan is not none and @memories.any(memory => memory.is_started())
}

fn share_a_pan(one: Player, other: Player) -> Bool {
  one.pan is some(mine) and other.pan is some(theirs) and mine.number == theirs.number
}

// Nobody leaves the band, so a player is known everywhere by their position in `players`.
pub type Band { pub readonly players: List<Player>, pub readonly pans_made: Int }
  claim @players.size <= most_players
  // No pan is ever in two players' hands.
  // allow(slow-guard): a band has twelve players at most.
  claim every later in 0..@players.size {
    every earlier in 0..later { not share_a_pan(@players[earlier], @players[later]) }
  }
  claim every player in @players {
    if player.pan is some(pan) { 1 <= pan.number <= @pans_made }
  }
  claim @pans_made >= 0
  // Nobody is in the band twice.
  // allow(slow-guard): a band has twelve players at most.
  claim every later in 0..@players.size {
    every earlier in 0..later { @players[earlier].person != @players[later].person }
  }

pub Band is Json

// The band begins with six players and only four pans, none of them lately tuned.
pub fn Band.new() -> Band {
  Band {
    players: [
      Player(:boysie, pan: Pan { number: 1, voice: :bass, drift: 22 }),
      Player(:asha, pan: Pan { number: 2, voice: :tenor, drift: 10 }),
      Player(:kerwin, pan: Pan { number: 3, voice: :tenor, drift: 38 }),
      Player(:marva, pan: Pan { number: 4, voice: :seconds, drift: 16 }),
      Player(:dexter),
      Player(:keisha),
    ],
    pans_made: 4,
  }
}

pub fn Band.has_recruits(self) -> Bool { @players.size > Band().players.size }

pub fn Band.has_player(self, id: Int) -> Bool { 0 <= id < @players.size }

pub fn Band.has_pan(self, id: Int) -> Bool {
  claim result == (@players.get(id)?.pan is not none)

  @has_player(id) and @players[id].pan is not none
}

pub fn Band.pan(self, id: Int) -> Pan? { (try @players.get(id)).pan }

pub fn Band.has_person(self, person: Person) -> Bool {
  @players.any(player => player.person == person)
}

pub fn Band.ids(self) -> List<Int> {
  claim result == range_list(0, @players.size)

  List.filled_by(@players.size, id => id)
}

pub fn Band.name(self, id: Int) -> Text { @players[id].name() }

// The same players on the same pans, with new memories and some wear on each pan.
pub fn Band.after_playing(self, memories: [List<Memory>], wear: [Drift]) -> Band {
  players = List.filled_by(@players.size, id => Player {
    ..@players[id],
    pan: @players[id].pan.map(pan => pan.knocked(wear[id])),
    memories: memories[id],
  })

  Band { players, pans_made: @pans_made }
}

pub fn Band.after_rainy_season(self) -> Band {
  claim result.players.size == @players.size
  claim every id, player in result.players { player.person == @players[id].person }

  blank = List.filled(phrase_count, Memory {})
  rested =
    @after_playing(List.filled(@players.size, blank), List.filled(@players.size, rainy_season_wear))
  Band {
    ..rested,
    players: rested.players.map(player => Player { ..player, seasons: player.seasons + 1 }),
  }
}

pub fn Band.give_new_pan(edit self, id: Int, voice: Voice) {
  require @has_player(id)

  @pans_made += 1
  @players[id].pan = Pan { number: @pans_made, voice }
}

pub fn Band.remove_pan(edit self, id: Int) { @players[id].pan = none }

pub fn Band.tune_pan(edit self, id: Int) {
  if edit @players[id].pan is some(pan) { pan.drift = 0 }
}

pub fn Band.chrome_pan(edit self, id: Int) {
  if edit @players[id].pan is some(pan) { pan.is_chromed = true }
}

// A recruit comes with no pan, and knowing none of the tune.
pub fn Band.welcome(edit self, person: Person) {
  require @players.size < most_players and not @has_person(person)

  @players.push(Player(person))
}

// Either player may be empty-handed, so this also hands a pan over.
pub fn Band.swap_pans(edit self, one: Int, other: Int) {
  require @has_player(one) and @has_player(other)
  claim @players[one].pan == old @players[other].pan
    and @players[other].pan == old @players[one].pan

  (mine, theirs) = (@players[one].pan, @players[other].pan)
  @players[one].pan = theirs
  @players[other].pan = mine
}

// The players who could perform, with the best teacher first. That's whoever has the most beats
// right, and between equals, whoever can teach more pupils.
pub fn Band.best_teachers(self) -> List<Int> {
  claim every id in result { @has_player(id) and @players[id].can_perform() }
  claim every id, player in @players { result.has(id) or not player.can_perform() }
  claim every later in 0..result.size {
    every earlier in 0..later {
      @players[result[earlier]].right_count() >= @players[result[later]].right_count()
    }
  }

  @ids()
    .filter(id => @players[id].can_perform())
    .sorted_by(id => (-@players[id].right_count(), -@players[id].person.seats))
}

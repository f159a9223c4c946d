// The whole game, as it's saved, and what always holds of it. Every move that a person can make is
// a method in one of its parts.
import format { Flat }
import json { Json }
import ./band { Band, Pan, most_players }
import ./compose { compose, phrases_for }
import ./evening { Evening }
import ./gigs { Gig, evenings_in_season, gig_on, gigs_offered }
import ./judges { judge, mark, tally }
import ./loans { Loan, are_apart, exchanged, share_nobody }
import ./memory { Memory }
import ./panorama { Entry, Verdict }
import ./people { Person }
import ./plan { Pairing, Plan, costs_no_more, leaves_room, rebuilt }
import ./playing { Pass, is_played_together, performance }
import ./set_aside { Dropped, is_named_as_dropped }
import ./shop { Deal }
import ./tune { Phrase, Tune }

part game/promises, game/planning, game/pans, game/season, game/proofs

const opening_cash = 600

// Whether this memory can be traced through the diary. Its player had a lesson in that phrase, and
// each mistake began in one, on the evening that it names and with the player that it names.
fn is_traceable(memory: Memory, id: Int, phrase: Phrase, diary: [Evening], players: Int) -> Bool {
  (memory.beats.is_empty() or diary.any(evening => evening.teaches(id, phrase)))
    and memory.beats.all(beat => match beat {
      :right => true
      :wrong(slip) => 0 <= slip.by < players
        and 0 <= slip.evening < diary.size
        and diary[slip.evening].teaches(slip.by, phrase)
    })
}

// Each year has its own luck.
fn season_seed(seed: u32, year: Int) -> Int { (Int(seed) * 1000) +% year }

// `plan` is for the coming evening, `diary` has this season's evenings so far, and `verdicts` has
// one for each Panorama that's been played. `set_aside` has the pairings that tonight's gig has
// canceled, earliest first, and `dropped` has the pupils of any that can't come back. The plan has
// been paid for out of `cash`. `band` has each pan with whoever plays it tonight, and `loans` says
// which of those are borrowed.
pub type Game {
  pub readonly seed: u32,
  pub readonly year: Int = 1,
  pub readonly cash: Int = opening_cash,
  pub readonly band: Band,
  pub readonly hopefuls: List<Person>,
  pub readonly plan: Plan,
  pub readonly diary: List<Evening> = [],
  pub readonly verdicts: List<Verdict> = [],
  pub readonly set_aside: List<Pairing> = [],
  pub readonly dropped: Flat<Dropped> = Flat(Dropped {}),
  pub readonly loans: List<Loan> = [],
}
  claim @cash >= 0
  claim @year >= 1
  claim @plan.fits(@band) and @plan.has_seats_for_all(@band)
  claim every pairing in @plan.pairings {
    @diary.size < evenings_in_season and phrases_for(@year).has(pairing.phrase)
  }
  // Players go only to a gig that's on tonight, and are the crew that it asks for.
  // allow(slow-guard): a season has six gigs, and a band twelve players at most.
  claim @plan.crew.is_empty()
    or (gig_on(season_seed(@seed, @year), @diary.size) is some(gig)
      and @plan.crew == gig.crew(@band))
  // A pairing waits only while the gig is booked and its players keep their pans. It's never in the
  // plan as well, or it could come back after being canceled there.
  // allow(slow-guard): few pairings are ever planned or set aside.
  claim every pairing in @set_aside {
    not @plan.crew.is_empty()
      and @diary.size < evenings_in_season
      and phrases_for(@year).has(pairing.phrase)
      and pairing.fits(@band)
      and not @plan.pairings.has(pairing)
  }
  // A pan is lent only for a coming evening, and its owner's hands are free to take it back.
  claim every loan in @loans {
    @diary.size < evenings_in_season
      and @band.has_pan(loan.borrower)
      and not @band.has_pan(loan.owner)
  }
  // allow(slow-guard): a band has twelve players at most.
  claim are_apart(@loans, @band)
  claim @diary.size <= evenings_in_season
  // A year is judged once, after its last evening.
  claim @verdicts.size == @year - 1
    or (@verdicts.size == @year and @diary.size == evenings_in_season)
  claim every verdict in @verdicts { 0 <= verdict.players <= most_players }
  claim every player in @band.players { player.seasons < @year }
  // Whoever hopes to join is asking just once, and hasn't joined already.
  // allow(slow-guard): only fifteen people could play.
  claim every later, person in @hopefuls {
    not @band.has_person(person) and every earlier in 0..later { @hopefuls[earlier] != person }
  }
  claim every number, evening in @diary { evening.number == number }
  // Nobody knows a phrase that they weren't taught this season.
  // allow(slow-guard): a band has twelve players at most, and a season twelve evenings.
  claim every id, player in @band.players {
    every phrase in Phrase.all {
      is_traceable(player.memory(phrase), id, phrase, @diary, @band.players.size)
    }
  }

pub Game is Json

pub fn Game.new(seed: u32) -> Game {
  Game { seed, band: Band(), hopefuls: shop.hopefuls_for(Band(), seed), plan: Plan() }
}

pub fn Game.tune(self) -> Tune { compose(@seed, @year) }

fn Game.season_seed(self) -> Int { season_seed(@seed, @year) }

pub fn Game.gigs(self) -> List<Gig> { gigs_offered(@season_seed()) }

pub fn Game.gig_on(self, evening: Int) -> Gig? { gig_on(@season_seed(), evening) }

// Which band this is, and the year and evening that it has reached.
pub fn Game.night(self) -> (u32, Int, Int) { (@seed, @year, @diary.size) }

pub fn Game.has_evenings_left(self) -> Bool { @diary.size < evenings_in_season }

pub fn Game.is_judged(self) -> Bool { @verdicts.size == @year }

pub fn Game.is_gig_booked(self) -> Bool { not @plan.crew.is_empty() }

pub fn Game.tonights_gig(self) -> Gig? { @gig_on(@diary.size) }

// The band with every pan back with its owner.
pub fn Game.owners(self) -> Band {
  claim if @loans.is_empty() or not @has_evenings_left() { result == @band }
  claim every loan in @loans {
    result.pan(loan.owner) == @band.pan(loan.borrower)
      and result.has_pan(loan.owner)
      and not result.has_pan(loan.borrower)
  }

  exchanged(@band, @loans)
}

pub fn Game.is_lending(self, id: Int) -> Bool { @loans.any(loan => loan.owner == id) }

// What the band would play if it went on stage now, where nobody has a borrowed pan. The page
// sounds this, and the judges mark it.
pub fn Game.on_stage(self) -> List<Pass> {
  claim result.map(pass => pass.phrase) == @tune().phrases.flat_map(phrase => [phrase, phrase])
  claim every pass in result { is_played_together(pass, @owners(), @band.ids(), @tune()) }

  performance(@owners(), @tune())
}

pub fn Game.rivals(self) -> List<Entry> { panorama.rivals(@season_seed(), @year) }

pub fn Game.verdict(self) -> Verdict? {
  if @is_judged() { @verdicts.last() } else { none }
}

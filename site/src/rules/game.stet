// The whole game, as it's saved. Every move that a person can make is a method here.
import format { Flat }
import json { Json }
import ./band { Band, Pan, most_players }
import ./compose { compose, phrases_for }
import ./evening { Evening }
import ./gigs { Gig, evenings_in_season, gig_on, gigs_offered }
import ./judges { judge, mark, tally }
import ./loans { Loan, are_apart, exchanged, share_nobody }
import ./memory { Memory }
import ./panorama { Entry, Verdict }
import ./people { Person }
import ./plan { Pairing, Plan, costs_no_more, leaves_room, rebuilt }
import ./playing { Pass, is_played_together, performance }
import ./set_aside { Dropped, is_named_as_dropped }
import ./shop { Deal }
import ./tune { Phrase, Tune }

const opening_cash = 600

// Whether this memory can be traced through the diary. Its player had a lesson in that phrase, and
// each mistake began in one, on the evening that it names and with the player that it names.
fn is_traceable(memory: Memory, id: Int, phrase: Phrase, diary: [Evening], players: Int) -> Bool {
  (memory.beats.is_empty() or diary.any(evening => evening.teaches(id, phrase)))
    and memory.beats.all(beat => match beat {
      :right => true
      :wrong(slip) => 0 <= slip.by < players
        and 0 <= slip.evening < diary.size
        and diary[slip.evening].teaches(slip.by, phrase)
    })
}

// Each year has its own luck.
fn season_seed(seed: u32, year: Int) -> Int { (Int(seed) * 1000) +% year }

// `plan` is for the coming evening, `diary` has this season's evenings so far, and `verdicts` has
// one for each Panorama that's been played. `set_aside` has the pairings that tonight's gig has
// canceled, earliest first. `dropped` has the pupils of any lessons that can't come
// back, and `dropped_places` those of any places. The plan has been paid for out of `cash`.
// `band` has each pan with whoever plays it tonight, and `loans` says which of those are borrowed.
pub type Game {
  pub readonly seed: u32,
  pub readonly year: Int = 1,
  pub readonly cash: Int = opening_cash,
  pub readonly band: Band,
  pub readonly hopefuls: List<Person>,
  pub readonly plan: Plan,
  pub readonly diary: List<Evening> = [],
  pub readonly verdicts: List<Verdict> = [],
  pub readonly set_aside: List<Pairing> = [],
  pub readonly dropped: Flat<Dropped> = Flat(Dropped {}),
  pub readonly loans: List<Loan> = [],
}
  claim @cash >= 0
  claim @year >= 1
  claim @plan.fits(@band) and @plan.has_seats_for_all(@band)
  claim every pairing in @plan.pairings {
    @diary.size < evenings_in_season and phrases_for(@year).has(pairing.phrase)
  }
  // Players go only to a gig that's on tonight, and are the crew that it asks for.
  // allow(slow-guard): a season has six gigs, and a band twelve players at most.
  claim @plan.crew.is_empty()
    or (gig_on(season_seed(@seed, @year), @diary.size) is some(gig)
      and @plan.crew == gig.crew(@band))
  // A pairing waits only while the gig is booked and its players keep their pans. It's never in the
  // plan as well, or it could come back after being canceled there.
  // allow(slow-guard): few pairings are ever planned or set aside.
  claim every pairing in @set_aside {
    not @plan.crew.is_empty()
      and @diary.size < evenings_in_season
      and phrases_for(@year).has(pairing.phrase)
      and pairing.fits(@band)
      and not @plan.pairings.has(pairing)
  }
  // A pan is lent only for a coming evening, and its owner's hands are free to take it back.
  claim every loan in @loans {
    @diary.size < evenings_in_season
      and @band.has_pan(loan.borrower)
      and not @band.has_pan(loan.owner)
  }
  // allow(slow-guard): a band has twelve players at most.
  claim are_apart(@loans, @band)
  claim @diary.size <= evenings_in_season
  // A year is judged once, after its last evening.
  claim @verdicts.size == @year - 1
    or (@verdicts.size == @year and @diary.size == evenings_in_season)
  claim every verdict in @verdicts { 0 <= verdict.players <= most_players }
  claim every player in @band.players { player.seasons < @year }
  // Whoever hopes to join is asking just once, and hasn't joined already.
  // allow(slow-guard): only fifteen people could play.
  claim every later, person in @hopefuls {
    not @band.has_person(person) and every earlier in 0..later { @hopefuls[earlier] != person }
  }
  claim every number, evening in @diary { evening.number == number }
  // Nobody knows a phrase that they weren't taught this season.
  // allow(slow-guard): a band has twelve players at most, and a season twelve evenings.
  claim every id, player in @band.players {
    every phrase in Phrase.all {
      is_traceable(player.memory(phrase), id, phrase, @diary, @band.players.size)
    }
  }

pub Game is Json

// The cash and the count of pans have no limit in the rules, but a move has to be able to add to
// them. It would take millions of years of play to reach this.
const largest_saved_count = 1_000_000_000_000

// Reading a Game tests it against all of the claims on its types.
pub fn read_save(text: Str) -> Game? {
  game = try json.try_decode<Game>(text)
  if max(game.cash, game.band.pans_made) <= largest_saved_count { game } else { none }
}

pub fn Game.new(seed: u32) -> Game {
  Game { seed, band: Band(), hopefuls: shop.hopefuls_for(Band(), seed), plan: Plan() }
}

pub fn Game.tune(self) -> Tune { compose(@seed, @year) }

fn Game.season_seed(self) -> Int { season_seed(@seed, @year) }

pub fn Game.gigs(self) -> List<Gig> { gigs_offered(@season_seed()) }

pub fn Game.gig_on(self, evening: Int) -> Gig? { gig_on(@season_seed(), evening) }

// Which band this is, and the year and evening that it has reached.
pub fn Game.night(self) -> (u32, Int, Int) { (@seed, @year, @diary.size) }

pub fn Game.has_evenings_left(self) -> Bool { @diary.size < evenings_in_season }

pub fn Game.is_judged(self) -> Bool { @verdicts.size == @year }

pub fn Game.is_gig_booked(self) -> Bool { not @plan.crew.is_empty() }

pub fn Game.tonights_gig(self) -> Gig? { @gig_on(@diary.size) }

// The band with every pan back with its owner.
pub fn Game.owners(self) -> Band {
  claim if @loans.is_empty() or not @has_evenings_left() { result == @band }
  claim every loan in @loans {
    result.pan(loan.owner) == @band.pan(loan.borrower)
      and result.has_pan(loan.owner)
      and not result.has_pan(loan.borrower)
  }

  exchanged(@band, @loans)
}

pub fn Game.is_lending(self, id: Int) -> Bool { @loans.any(loan => loan.owner == id) }

pub fn Game.can_pay_for(self, pairing: Pairing) -> Bool { pairing.price() <= @cash }

// Whether tonight's plan has room for this pairing, and the tin has its price.
pub fn Game.allows(self, pairing: Pairing) -> Bool {
  @plan.allows(@band, pairing) and @can_pay_for(pairing)
}

// What the tin would have if no place were planned. So while this stays the same, each place that's
// planned has taken $100 from the tin, and no other has taken anything.
spec fn funds(game: Game) -> Int {
  game.cash + 100 * game.plan.pairings.count(pairing => pairing.teacher == :drillmaster)
}

spec fn changes_only_the_plan(before: Game, after: Game) -> Bool {
  funds(after) == funds(before) and identical(after, Game {
    ..before,
    cash: after.cash,
    plan: after.plan,
    set_aside: after.set_aside,
    dropped: after.dropped,
  })
}

// Whether this pairing is planned or set aside.
spec fn is_kept(pairing: Pairing, game: Game) -> Bool {
  game.plan.pairings.has(pairing) or game.set_aside.has(pairing)
}

// No pairing appears from nowhere. One is lost only with a pan, or if the gig is off and it
// couldn't be added by hand, and then its pupil is named if it had been set aside.
spec fn keeps_the_pairings(before: Game, after: Game) -> Bool {
  every pairing: Pairing {
    if is_kept(pairing, after) {
      is_kept(pairing, before)
    } else if is_kept(pairing, before) {
      (not pairing.fits(after.band) or (not after.is_gig_booked() and not after.allows(pairing)))
        and (not before.set_aside.has(pairing) or is_named_as_dropped(pairing, after.dropped.value))
    }
  }
}

pub fn Game.set_gig_booked(edit self, is_booked: Bool) {
  claim changes_only_the_plan(old self, self) and keeps_the_pairings(old self, self)
  claim @plan.crew == if is_booked and @tonights_gig() is some(gig) { gig.crew(@band) } else { [] }

  @regroup(copy @band, copy @loans, is_booked)
}

// Ticking a gig and unticking it leaves the same lessons, places and tin. This is here only to be
// proved.
pub fn trying_a_gig_costs_nothing(before: Game) -> ProofOnly<Bool> {
  require not before.is_gig_booked()
  claim result

  var after = copy before
  after.set_gig_booked(true)
  prove every pairing in before.plan.pairings { is_kept(pairing, after) } by {
    // If there's no gig to be had, the plan has been rebuilt with room for all that it had.
    if not after.is_gig_booked() and not after.plan.pairings.has(pairing) {
      leaves_room(before.band, before.plan, after.plan, pairing)
    }
  }

  after.set_gig_booked(false)
  prove every pairing in after.plan.pairings { before.plan.pairings.has(pairing) }
  prove every pairing in before.plan.pairings {
    after.plan.pairings.has(pairing) or not after.allows(pairing)
  }

  prove every pairing in before.plan.pairings { after.plan.pairings.has(pairing) } by {
    if not after.plan.pairings.has(pairing) {
      leaves_room(before.band, before.plan, after.plan, pairing)
    }
  }

  proof costs_no_more(before.plan, after.plan)
  proof costs_no_more(after.plan, before.plan)
  proof_only(
    after.cash == before.cash and every pairing: Pairing {
      after.plan.pairings.has(pairing) == before.plan.pairings.has(pairing)
    }
  )
}

// A change to the band can change who the gig wants, and which pairings are still possible.
fn Game.regroup(edit self, take band: Band, take loans: List<Loan>, goes_to_gig: Bool) {
  proved require knows_the_same(@band, band)
  proved require every player in band.players {
    player.seasons < @year and not @hopefuls.has(player.person)
  }

  proved require are_apart(loans, band) and every loan in loans {
    @has_evenings_left() and band.has_pan(loan.borrower) and not band.has_pan(loan.owner)
  }

  claim keeps_the_pairings(old self, self) and funds(self) == funds(old self)

  crew: List<Int> = if goes_to_gig and @tonights_gig() is some(gig) { gig.crew(band) } else { [] }

  // Pairings come back after those that were planned meanwhile, and under the same rules.
  returning: List<Pairing> = if crew.is_empty() { @set_aside } else { [] }
  budget = @cash + @plan.cost()
  plan = rebuilt(band, crew, @plan.pairings + returning, budget: budget)
  waiting = (@set_aside + @plan.pairings).filter(
    pairing => not crew.is_empty() and pairing.fits(band) and not plan.pairings.has(pairing)
  )
  lost = @set_aside.filter(pairing => not plan.pairings.has(pairing) and not waiting.has(pairing))
  if not crew.is_empty() and not @is_gig_booked() { @dropped = Flat(Dropped {}) }
  @dropped.value.add(lost)
  @cash = budget - plan.cost()
  @set_aside = waiting
  @plan = plan
  @band = band
  @loans = loans
}

// Gives out the owners' pans for tonight. A loan ends once its borrower has a pan of their own.
fn Game.share_out(edit self, owners: Band, loans: [Loan]) {
  proved require knows_the_same(@band, owners) and are_apart(loans, owners)
  proved require every player in owners.players {
    player.seasons < @year and not @hopefuls.has(player.person)
  }

  proved require every loan in loans { @has_evenings_left() and owners.has_pan(loan.owner) }
  claim @owners() == owners and @loans == loans.filter(loan => not owners.has_pan(loan.borrower))
  claim keeps_the_pairings(old self, self) and funds(self) == funds(old self)
  claim keeps_the_booking(old self, self)
  claim knows_the_same(old @band, @band) and is_same_night(old self, self)

  // A borrower has the owner's pan, and whoever is in no loan has their own.
  claim every loan in @loans { @band.pan(loan.borrower) == owners.pan(loan.owner) }
  claim every id: Int {
    @loans.any(loan => loan.involves(id)) or @band.pan(id) == owners.pan(id)
  }

  standing = loans.filter(loan => not owners.has_pan(loan.borrower))
  @regroup(exchanged(owners, standing), standing, @is_gig_booked())
}

pub fn Game.add_pairing(edit self, pairing: Pairing) {
  claim changes_only_the_plan(old self, self) and @plan.crew == old @plan.crew
  claim every other: Pairing {
    other == pairing or is_kept(other, self) == is_kept(other, old self)
  }

  claim @plan.pairings
    == if (old self).has_evenings_left()
        and @tune().phrases.has(pairing.phrase)
        and (old self).allows(pairing) {
          old @plan.pairings + [pairing]
        } else {
          old @plan.pairings
        }

  if not @has_evenings_left() or not @tune().phrases.has(pairing.phrase) or not @allows(pairing) {
    return
  }

  @cash -= pairing.price()
  @plan.add(@band, pairing)
  @set_aside = @set_aside.filter(waiting => not @plan.pairings.has(waiting))
}

pub fn Game.cancel_pairing(edit self, pupil: Int) {
  claim changes_only_the_plan(old self, self) and @plan.crew == old @plan.crew
  claim @set_aside == old @set_aside
  claim every pairing in old @plan.pairings {
    if pairing.pupil == pupil { not is_kept(pairing, self) }
  }

  budget = @cash + @plan.cost()
  @plan = rebuilt(
    @band,
    @plan.crew,
    @plan.pairings.filter(pairing => pairing.pupil != pupil),
    budget: budget,
  )
  @cash = budget - @plan.cost()
}

pub fn Game.tonights_fee(self) -> Int {
  claim if @plan.crew.is_empty() {
    result == 0
  } else {
    any gig in @gigs() {
      gig.evening == @diary.size and gig.players == @plan.crew.size and gig.fee == result
    }
  }

  if @is_gig_booked() { @tonights_gig()?.fee else 0 } else { 0 }
}

// Whether this is the same pan, 2 cents further out or 8 after a gig, or half that if it's chromed.
spec fn is_worn(was: Pan, now: Pan, was_at_gig: Bool) -> Bool {
  wear = (if was_at_gig { 8 } else { 2 }) / (if was.is_chromed { 2 } else { 1 })
  now == Pan { ..was, drift: now.drift } and now.drift == min(was.drift + wear, 60)
}

pub fn Game.hold_evening(edit self) {
  // Money comes in only if someone went out to earn it.
  claim if (old @plan).crew.is_empty() { @cash == old @cash }
  claim if (old self).has_evenings_left() {
    @cash == old @cash + (old self).tonights_fee() and @diary.size == old @diary.size + 1
  } else {
    identical(self, old self)
  }

  // The band learns what this evening's plan teaches it, and the diary has that evening.
  claim if (old self).has_evenings_left() {
    @diary.last() is some(held)
      and held.band == old @band
      and held.plan == old @plan
      and @band == exchanged(held.band_after(), old @loans)
  }

  // Each lent pan is back with its owner, with that one evening's wear.
  claim if (old self).has_evenings_left() {
    @loans.is_empty() and every loan in old @loans {
      (old self).owners().pan(loan.owner) is some(pan)
        and @band.pan(loan.owner) is some(back)
        and is_worn(pan, back, (old @plan).crew.has(loan.borrower))
        and @band.pan(loan.borrower) is none
    }
  }

  // Nobody gains or loses a pan by an evening.
  claim every id, player in (old self).owners().players {
    @band.pan(id)?.number == player.pan?.number
  }

  // The tune and the earlier evenings stay as they were, and tomorrow's plan is blank.
  claim @seed == old @seed and @year == old @year and @verdicts == old @verdicts
  claim @diary[..old @diary.size] == old @diary
  claim if (old self).has_evenings_left() {
    @plan.crew.is_empty()
      and @plan.pairings.is_empty()
      and @set_aside.is_empty()
      and @dropped.value == Dropped {}
  }

  if not @has_evenings_left() { return }
  evening = Evening(@season_seed(), @diary.size, @band, @plan)
  @cash += @tonights_fee()
  @plan = Plan()
  @set_aside = []
  @dropped = Flat(Dropped {})
  @band = exchanged(evening.band_after(), @loans)
  @loans = []
  @diary.push(evening)
}

// The band stays just as it was judged until the next year begins, so it can be heard again.
pub fn Game.price(self, deal: Deal) -> Int? {
  if @is_judged() or (deal is :sell_pan(id) and @is_lending(id)) { return none }
  shop.price(@owners(), @hopefuls, deal)
}

pub fn Game.can_afford(self, deal: Deal) -> Bool { @price(deal) is some(price) and price <= @cash }

// Whether nobody has learned or forgotten anything, and any newcomer knows nothing.
spec fn knows_the_same(before: Band, after: Band) -> Bool {
  after.players.size >= before.players.size and every id, player in after.players {
    if id < before.players.size {
      player.person == before.players[id].person and player.memories == before.players[id].memories
    } else {
      every memory in player.memories { memory.beats.is_empty() }
    }
  }
}

// Whether the tune, the diary and the scores are as they were.
spec fn is_same_night(before: Game, after: Game) -> Bool {
  after.seed == before.seed
    and after.year == before.year
    and after.diary == before.diary
    and after.verdicts == before.verdicts
}

// A gig is called off only if there are no longer enough players for it.
spec fn keeps_the_booking(before: Game, after: Game) -> Bool {
  after.is_gig_booked()
    == (before.is_gig_booked()
      and after.tonights_gig() is some(gig)
      and not gig.crew(after.band).is_empty())
}

// Whether the band has got what it paid for, or given up what it sold.
spec fn is_delivered(deal: Deal, band: Band) -> Bool {
  match deal {
    :buy_pan(id, voice) => band.pan(id) is some(pan) and pan.voice == voice and pan.drift == 0
    :sell_pan(id) => band.pan(id) is none
    :tune_pan(id) => band.pan(id)?.drift == 0
    :chrome_pan(id) => band.pan(id)?.is_chromed == true
    :recruit(person) => band.players.last()?.person == person
  }
}

// A lent pan stays its owner's, and stays lent unless its borrower now has a pan of their own.
// Either way the borrower has a pan tonight, so none of their pairings is lost for want of one.
spec fn keeps_the_loans(before: Game, after: Game) -> Bool {
  after.loans.all(loan => before.loans.has(loan)) and every loan in before.loans {
    after.owners().pan(loan.owner)?.number == before.owners().pan(loan.owner)?.number
      and after.loans.has(loan) != after.owners().has_pan(loan.borrower)
      and after.band.has_pan(loan.borrower)
  }
}

pub fn Game.make_deal(edit self, deal: Deal) {
  claim knows_the_same(old @band, @band) and is_same_night(old self, self)
  claim keeps_the_booking(old self, self) and keeps_the_pairings(old self, self)
  claim if (old self).is_judged() { identical(self, old self) }
  claim if (old self).price(deal) is some(price) and price <= old @cash {
    funds(self) == funds(old self) - price and is_delivered(deal, @owners())
  } else {
    identical(self, old self)
  }

  claim keeps_the_loans(old self, self)

  price = @price(deal) else return
  if price > @cash { return }
  var owners = @owners()
  shop.carry_out(edit owners, deal)
  @hopefuls.retain(person => deal != :recruit(person))

  // The deal is settled first, since places that come back are paid for out of what it leaves.
  @cash -= price
  @share_out(owners, copy @loans)
}

pub fn Game.can_swap(self, one: Int, other: Int) -> Bool {
  not @is_judged() and [one, other].all(id => @band.has_player(id) and not @is_lending(id))
}

pub fn Game.swap_pans(edit self, one: Int, other: Int) {
  claim knows_the_same(old @band, @band) and is_same_night(old self, self)
  claim funds(self) == funds(old self)
  claim keeps_the_booking(old self, self) and keeps_the_pairings(old self, self)
  claim if (old self).is_judged() { identical(self, old self) }
  claim keeps_the_loans(old self, self)

  if not @can_swap(one, other) { return }
  var owners = @owners()
  owners.swap_pans(one, other)

  // The swap leaves each lent pan with its owner, so every borrower has that or one of their own.
  prove every loan in @loans { owners.pan(loan.owner) == @owners().pan(loan.owner) }
  @share_out(owners, copy @loans)
  prove every loan in old @loans { @band.has_pan(loan.borrower) } by {
    share_nobody(old @loans, old @band, loan)
  }
}

pub fn Game.can_lend(self, loan: Loan) -> Bool {
  @has_evenings_left()
    and @band.has_pan(loan.owner)
    and @band.has_player(loan.borrower)
    and not @band.has_pan(loan.borrower)
    and not @loans.any(other => other.involves(loan.owner) or other.involves(loan.borrower))
}

// A loan changes who plays a pan tonight, and not whose it is, the money or the judges' mark.
spec fn costs_nothing(before: Game, after: Game) -> Bool {
  funds(after) == funds(before)
    and after.owners() == before.owners()
    and judge(after.tune(), after.on_stage()) == judge(before.tune(), before.on_stage())
}

pub fn Game.lend(edit self, loan: Loan) {
  claim costs_nothing(old self, self)
  claim knows_the_same(old @band, @band) and is_same_night(old self, self)
  claim keeps_the_booking(old self, self) and keeps_the_pairings(old self, self)

  // A pan can be lent by its owner, once, to someone who has none of their own or anyone else's.
  spec owners = (old self).owners()
  claim if (old self).has_evenings_left()
      and owners.has_pan(loan.owner)
      and owners.has_player(loan.borrower)
      and not owners.has_pan(loan.borrower)
      and (old @loans).all(other => other.owner != loan.owner and other.borrower != loan.borrower) {
    @loans == old @loans + [loan] and @band.pan(loan.borrower) == owners.pan(loan.owner)
  } else {
    identical(self, old self)
  }

  if @can_lend(loan) { @share_out(@owners(), @loans + [loan]) }
}

pub fn Game.take_back(edit self, owner: Int) {
  claim costs_nothing(old self, self)
  claim knows_the_same(old @band, @band) and is_same_night(old self, self)
  claim keeps_the_booking(old self, self) and keeps_the_pairings(old self, self)
  claim every loan: Loan {
    @loans.has(loan) == ((old @loans).has(loan) and loan.owner != owner)
  }

  // The owner has the pan again, and the borrower is in no pairing that's planned or set aside.
  claim every loan in old @loans {
    if loan.owner == owner {
      @band.pan(owner) == (old @band).pan(loan.borrower)
        and every pairing in @plan.pairings + @set_aside { not pairing.involves(loan.borrower) }
    }
  }

  if not @is_lending(owner) { return }
  @share_out(@owners(), @loans.filter(loan => loan.owner != owner))

  // Neither of them was in another loan, and only someone who has a pan can be in a pairing.
  prove every loan in old @loans {
    if loan.owner == owner {
      @band.pan(owner) == (old @band).pan(loan.borrower) and not @band.has_pan(loan.borrower)
    }
  } by {
    share_nobody(old @loans, old @band, loan)
  }
}

// What the band would play if it went on stage now, where nobody has a borrowed pan. The page
// sounds this, and the judges mark it.
pub fn Game.on_stage(self) -> List<Pass> {
  claim result.map(pass => pass.phrase) == @tune().phrases.flat_map(phrase => [phrase, phrase])
  claim every pass in result { is_played_together(pass, @owners(), @band.ids(), @tune()) }

  performance(@owners(), @tune())
}

pub fn Game.rivals(self) -> List<Entry> { panorama.rivals(@season_seed(), @year) }

pub fn Game.verdict(self) -> Verdict? {
  if @is_judged() { @verdicts.last() } else { none }
}

pub fn Game.compete(edit self) {
  claim identical(self, Game { ..old self, verdicts: @verdicts })
  claim @verdicts[..old @verdicts.size] == old @verdicts
  claim if (old self).has_evenings_left() or (old self).is_judged() {
    identical(self, old self)
  } else {
    @verdict() is some(verdict) and verdict.card == judge(@tune(), @on_stage())
  }

  // The mark comes from a count of those strokes, and from nothing else.
  claim if @verdicts.size > old @verdicts.size {
    @verdicts.last()?.card == mark(tally(@tune(), @on_stage()))
  }

  // The band is placed behind just those of this year's rivals who scored more.
  claim if @verdicts.size > old @verdicts.size and @verdicts.last() is some(verdict) {
    verdict.placing == 1 + @rivals().count(rival => rival.score > verdict.card.total())
  }

  if @has_evenings_left() or @is_judged() { return }
  card = judge(@tune(), @on_stage())
  placing = panorama.placing_of(card.total(), @rivals())
  @verdicts.push(Verdict {
    title: @tune().title,
    players: @band.players.count(player => player.can_perform()),
    card,
    placing,
  })
}

// The prize is paid, the old tune is put away, and the pans have sat through a rainy season.
pub fn Game.begin_next_year(edit self) {
  claim if (old self).verdict() is some(verdict) {
    @cash == old @cash + panorama.prize_for(verdict.placing) and @year == old @year + 1
  } else {
    identical(self, old self)
  }

  claim @verdicts == old @verdicts

  // Everyone still has their pan, and its chrome.
  claim every id, player in old @band.players {
    @band.players[id].pan?.voice == player.pan?.voice
      and @band.players[id].pan?.is_chromed == player.pan?.is_chromed
  }

  // Nobody begins a year knowing any of its tune.
  claim if @year != old @year {
    every player in @band.players {
      every phrase: Phrase { player.memory(phrase).beats.is_empty() }
    }
  }

  verdict = @verdict() else return
  self = Game {
    seed: @seed,
    year: @year + 1,
    cash: @cash + panorama.prize_for(verdict.placing),
    band: @band.after_rainy_season(),
    hopefuls: shop.hopefuls_for(@band, @season_seed()),
    plan: Plan(),
    verdicts: @verdicts,
    set_aside: [],
    loans: [],
  }
}

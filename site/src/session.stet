// The game in progress, which is saved in the browser after every move.
import storage
import ./rules/advice
import ./rules/compose { compose }
import ./rules/game { Game }
import ./rules/judges { judge }
import ./rules/loans { Loan }
import ./rules/mistakes { mistakes_in }
import ./rules/plan { Pairing }
import ./rules/save { read_save }
import ./rules/shop { Deal }

fn random_seed() -> u32 { u32(Random.below(1_000_000_000)) }

const save_key = "panyard"

// Earlier releases saved in `:local`. A band from there stands in until its next move is saved.
fn earlier_save() -> Text? {
  if Storage.get(:unsent, save_key) is none { Storage.get(:local, save_key) } else { none }
}

fn earlier_game() -> Game? { read_save(try earlier_save()) }

var unsaved = earlier_game() else Game(random_seed())
var is_earlier_save_unreadable = earlier_save() is not none and earlier_game() is none

// `:unsent` is the only area that outlasts a browser that's killed.
live saved = storage.slot(save_key, @unsaved, from_text: read_save, area: :unsent)

pub live game = @saved.value

pub live is_save_unreadable =
  @saved.is_unreadable or (@saved.found is none and @is_earlier_save_unreadable)

pub live band = @game.band
pub live owners = @game.owners()
pub live plan = @game.plan

// These two seldom change, so the tune isn't composed again at each move.
live seed = @game.seed
live year = @game.year
pub live tune = compose(@seed, @year)

pub live card = judge(@tune, @game.on_stage())
pub live mistakes = mistakes_in(@band)
pub live has_suggestions = advice.next_lesson(@game, @tune.phrases) is not none

// A sleeping tab can miss what's played in another. A move that was meant for a night that's over
// only brings this tab up to date, and gives false.
fn make_move(move: pure fn(edit Game)) -> ignorable Bool {
  shown = @game.night()
  @saved.change(it => {
    if it.night() != shown { return false }
    move(edit it)
    true
  })
}

pub fn add_pairing(pairing: Pairing) { make_move(it => it.add_pairing(pairing)) }

pub fn cancel_pairing(pupil: Int) { make_move(it => it.cancel_pairing(pupil)) }

pub fn suggest_sectional() { make_move(it => advice.plan_sectional(edit it)) }

pub fn suggest_lessons() { make_move(it => advice.fill_plan(edit it)) }

pub fn set_gig_booked(is_booked: Bool) { make_move(it => it.set_gig_booked(is_booked)) }

pub fn hold_evening() -> Bool { make_move(it => it.hold_evening()) }

pub fn make_deal(deal: Deal) { make_deals([deal]) }

pub fn make_deals(deals: [Deal]) {
  make_move(it => {
    for deal in deals { it.make_deal(deal) }
  })
}

pub fn swap_pans(one: Int, other: Int) { make_move(it => it.swap_pans(one, other)) }

pub fn lend(loan: Loan) { make_move(it => it.lend(loan)) }

pub fn take_back(owner: Int) { make_move(it => it.take_back(owner)) }

pub fn compete() -> Bool { make_move(it => it.compete()) }

pub fn begin_next_year() { make_move(it => it.begin_next_year()) }

pub fn start_over() { @saved.set(Game(random_seed())) }

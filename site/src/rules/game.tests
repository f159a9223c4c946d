import ./examples { from_arranger }
import ./moves { Id, Move, make }
import ./seasons { eighth_evening }
import ./tune { Voice }

// The arranger has taught Kerwin and then Asha, who caught more, and the first gig is tonight.
fn on_first_gig_night() -> Game {
  var game = Game(1)
  for pupil in [2, 1] {
    game.add_pairing(from_arranger(pupil))
    game.hold_evening()
  }

  game
}

test "a gig takes the best teachers out of their lessons, and pays its fee" {
  var game = on_first_gig_night()
  game.add_pairing(Pairing { teacher: :player(1), pupil: 0, phrase: :intro })
  game.add_pairing(from_arranger(3))
  game.set_gig_booked(true)
  expect game.plan.crew == [1, 2] and game.plan.pairings == [from_arranger(3)]
  game.hold_evening()
  expect game.cash == 600 + game.gigs()[0].fee
  expect game.plan == Plan()
}

test "a gig that's called off pays nothing" {
  var game = on_first_gig_night()
  game.set_gig_booked(true)
  game.set_gig_booked(false)
  game.hold_evening()
  expect game.cash == 600
}

test "a gig can't be booked when there's none, or too few know anything to play" {
  var game = Game(1)
  game.add_pairing(from_arranger(1))
  for _ in 0..3 {
    game.set_gig_booked(true)
    expect not game.is_gig_booked()
    game.hold_evening()
  }
}

test "a lesson can be canceled, and can't be in a phrase that the tune doesn't have" {
  var game = Game(1)
  game.add_pairing(from_arranger(1))
  game.cancel_pairing(1)
  game.add_pairing(Pairing { teacher: :arranger, pupil: 1, phrase: :climax })
  expect game.plan.pairings == []
}

test "canceling a lesson leaves the others, and so does a purchase" {
  var game = on_first_gig_night()
  lessons =
    [0, 3].map(pupil => Pairing { teacher: :player(1), pupil, phrase: :intro }) + [from_arranger(2)]
  for lesson in lessons { game.add_pairing(lesson) }
  game.make_deal(:tune_pan(0))
  expect game.plan.pairings == lessons
  canceled = each(lessons)
  game.cancel_pairing(canceled.pupil)
  expect game.plan.pairings == lessons.filter(lesson => lesson != canceled)
}

test "the season ends after twelve evenings" {
  var game = Game(1)
  for _ in 0..13 { game.hold_evening() }
  game.add_pairing(from_arranger(1))
  expect game.diary.size == 12 and game.plan.pairings == []
}

test "a game reads back as it was saved" {
  var game = on_first_gig_night()
  game.set_gig_booked(true)
  expect read_save(json.encode(game)) == game
}

test "a verdict's placing is saved under the name that earlier releases gave it" {
  var game = on_panorama_night()
  game.compete()
  expect json.encode(game).contains(`,"place":6}`) and read_save(json.encode(game)) == game
}

const blank_plan = `{"crew":[],"lessons":[]}`

test "a save is refused if it sends players to a gig that isn't there" {
  save = json.encode(Game(1))
  expect read_save(save.replace(blank_plan, `{"crew":[0,1],"lessons":[]}`)) is none
}

test "a save is refused if it's in year 0" {
  save = `{"seed":1,"year":0,"band":{"players":[],"pans_made":0},"hopefuls":[],"plan":`
    + "{blank_plan},\"diary\":{json.encode(on_panorama_night().diary)}\}"
  expect read_save(save.replace(`"year":0`, `"year":1`)) is not none
  expect read_save(save) is none
}

test "a save is refused if it had more players on stage than a band has, or fewer than none" {
  var game = on_panorama_night()
  game.compete()
  players = each(`"players":-1`, `"players":13`)
  expect read_save(json.encode(game).replace(`"players":2`, players)) is none
}

test "a pan is paid for once, and only if there's the money" {
  var game = Game(1)
  for _ in 0..2 { game.make_deal(:buy_pan(4, :guitar)) }
  game.make_deal(:buy_pan(5, :bass))
  expect game.cash == 200 and game.band.pan(4)?.voice == :guitar and game.band.pan(5) is none
}

test "tuning and chrome are charged only when they change something" {
  var game = Game(1)
  for deal in [Deal.tune_pan(2), :tune_pan(2), :tune_pan(5), :chrome_pan(2), :chrome_pan(2)] {
    game.make_deal(deal)
  }

  pan = game.band.pan(2) else panic("Kerwin has a pan")
  expect game.cash == 250 and pan.drift == 0 and pan.is_chromed
}

test "a hopeful joins once, with no pan, and a stranger can't" {
  var game = Game(1)
  person = copy game.hopefuls[0]
  for deal in [Deal.recruit(person), :recruit(person), :recruit(:asha)] { game.make_deal(deal) }
  expect game.cash == 600 - person.fee and game.hopefuls.size == 2
  expect game.band.players.size == 7 and not game.band.has_pan(6)
}

test "a player who gives up their pan drops out of the plan" {
  var game = on_first_gig_night()
  game.add_pairing(from_arranger(3))
  game.set_gig_booked(true)
  game.swap_pans(3, 4)
  expect game.plan.pairings == [] and game.plan.crew == [1, 2]
  game.make_deal(:sell_pan(1))
  expect game.cash == 825 and not game.is_gig_booked()
}

test "the best teacher can't be hidden from a gig by handing their pan over" {
  var game = Game(1)
  for pupil in [1, 2, 3] {
    game.add_pairing(from_arranger(pupil))
    game.hold_evening()
  }

  while game.tonights_gig() is none { game.hold_evening() }
  best = game.band.best_teachers()[0]
  game.swap_pans(best, 4)
  game.set_gig_booked(true)
  expect game.is_gig_booked() and not game.plan.crew.has(best)
  game.swap_pans(best, 4)
  expect game.plan.crew.has(best)
}

fn on_panorama_night() -> Game {
  var game = on_first_gig_night()
  while game.has_evenings_left() { game.hold_evening() }

  game
}

test "Panorama comes once, after the last evening, and then the band can't be changed" {
  var early = on_first_gig_night()
  early.compete()
  early.begin_next_year()
  expect early == on_first_gig_night()

  var game = on_panorama_night()
  for _ in 0..2 { game.compete() }
  judged = copy game
  game.make_deal(:tune_pan(1))
  game.swap_pans(1, 5)
  expect game == judged
    and game.verdicts.map(verdict => (verdict.players, verdict.placing)) == [(2, 6)]
}

test "the prize funds the next year, with the same band and a tune that nobody knows" {
  var game = on_panorama_night()
  game.make_deal(:tune_pan(1))
  game.compete()
  for _ in 0..2 { game.begin_next_year() }
  expect (game.year, game.cash, game.diary.size) == (2, 550 + 500, 0)
  expect game.band.players.size == 6 and game.band.pan(1)?.drift == 20
  expect game.band.players.map(player => player.attention()) == [7, 9, 5, 7, 5, 9]
  expect game.on_stage().size == 8 and game.on_stage().all(pass => pass.strokes.is_empty())
}

test "whatever is tried, the diary shows a lesson for every phrase that anyone plays" (
  moves: List<Move>,
) {
  var game = on_first_gig_night()
  for move in moves { make(edit game, move) }

  lessons = game.diary.flat_map(evening => evening.plan.lessons())
  for pass in game.on_stage() {
    for stroke in pass.strokes {
      expect lessons.any(
        lesson => stroke.by == :player(lesson.pupil) and lesson.phrase == pass.phrase
      )
    }
  }

  for evening in game.diary {
    for pairing in evening.plan.pairings {
      expect evening.plan.pairings_with(pairing.teacher).size
        <= plan.seats(evening.band, pairing.teacher)
    }
  }

  expect read_save(json.encode(game)) == game
}

data UncheckedPlan { crew: List<Int>, lessons: List<Pairing> }

UncheckedPlan is Json

// These four begin with a pan.
type Founder = Int where 0 <= it < 4

test "a saved plan is accepted just when a person could have made it" (
  wanted: List<(Founder?, Founder)>,
  phrase: Phrase,
) {
  var game = if each(false, true) { on_panorama_night() } else { on_first_gig_night() }
  crews: List<List<Int>> = [[], [1, 2], [1], [0, 3]]
  crew = each(crews)
  lessons = wanted.map(((teacher, pupil)) => Pairing {
    teacher: if teacher is some(id) { :player(id) } else { :arranger },
    pupil,
    phrase,
  })

  written = json.encode(UncheckedPlan { crew, lessons })
  save = json.encode(game).replace(blank_plan + `,"diary"`, written + `,"diary"`)
  game.set_gig_booked(not crew.is_empty())
  for lesson in lessons { game.add_pairing(lesson) }
  could_be_made = game.plan.crew == crew and game.plan.pairings == lessons
  expect (read_save(save) is not none) == could_be_made
}

test "a saved sectional is accepted just when a person could have planned it" (
  wanted: List<(Id, Bool)>,
) {
  var game = eighth_evening()
  places =
    wanted.map(((pupil, is_intro)) => plan.place(pupil, if is_intro { :intro } else { :verse }))
  written = json.encode(UncheckedPlan { crew: [], lessons: places })
  save = json.encode(game).replace(blank_plan + `,"diary"`, written + `,"diary"`)
  for wanted_place in places { game.add_pairing(wanted_place) }
  expect (read_save(save) is not none) == (game.plan.pairings == places)
}

// site/test/speaker.mjs listens for these strokes from the real speaker. Each is its voice, step,
// pitch, cents, lateness and force.
data Recital { tempo: Int, passes: List<List<(Voice, Int, Int, Int, Int, Int)>> }

Recital is Json

const first_release_save: [u8] = embed "../../test/speaker/save.json"
const first_release_strokes: [u8] = embed "../../test/speaker/strokes.json"

// A save holds a seed and not the tune, so if this fails, people's saved seasons will change too.
test "a season that the first release saved still loads, with the same strokes and the same mark" {
  var game = read_save(first_release_save.utf8_lossy()) else panic("it should load")
  passes = game.on_stage().map(pass => pass.strokes.map(stroke => {
    note = stroke.note
    (note.voice, Int(note.step), note.pitch, stroke.cents, stroke.late_ms, stroke.force)
  }))

  expect Recital { tempo: game.tune().tempo, passes } == json.decode<Recital>(first_release_strokes)
  game.compete()
  expect game.verdict()?.card.total() == 431
}

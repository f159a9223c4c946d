import json { Json }
import ./examples { from_arranger }
import ./loans { Loan }
import ./moves { Id }
import ./plan { Pairing, place }
import ./seasons {
  after_evenings, eighth_evening, on_first_gig_night, on_panorama_night, third_evening_ticked,
}
import ./tune { Phrase, Voice }

test "a game reads back as it was saved" {
  var game = on_first_gig_night()
  game.set_gig_booked(true)
  expect read_save(json.encode(game)) == game
}

const blank_plan = `{"crew":[],"lessons":[]}`

test "a save is refused if it sends players to a gig that isn't there" {
  save = json.encode(Game(1))
  expect read_save(save.replace(blank_plan, `{"crew":[0,1],"lessons":[]}`)) is none
}

test "a save is refused if it's in year 0" {
  save = `{"seed":1,"year":0,"band":{"players":[],"pans_made":0},"hopefuls":[],"plan":`
    + "{blank_plan},\"diary\":{json.encode(on_panorama_night().diary)}\}"
  expect read_save(save.replace(`"year":0`, `"year":1`)) is not none
  expect read_save(save) is none
}

test "a save is refused if it had more players on stage than a band has, or fewer than none" {
  var game = on_panorama_night()
  game.compete()
  players = each(`"players":-1`, `"players":13`)
  expect read_save(json.encode(game).replace(`"players":2`, players)) is none
}

test "a save is refused if its loans couldn't have been made" {
  var game = Game(6)
  game.lend(Loan { owner: 3, borrower: 5 })
  game.lend(Loan { owner: 2, borrower: 4 })
  save = json.encode(game)
  expect read_save(save) == game
  wrong = each([(3, 4), (2, 5), (3, 2), (0, 5), (5, 3), (3, 3), (3, 6), (6, 5), (-1, 5), (3, -1)])
  edited = save.replace(`"owner":2,"borrower":4`, "\"owner\":{wrong.0},\"borrower\":{wrong.1}")
  expect read_save(edited) is none
}

test "a save is refused if it has a loan after the twelfth evening" {
  var game = after_evenings(6, 12)
  game.swap_pans(3, 5)
  save = json.encode(game)
  expect read_save(save) == game
  expect read_save(save.replace(`"loans":[]`, `"loans":[{"owner":3,"borrower":5}]`)) is none
}

data UncheckedPlan { crew: List<Int>, lessons: List<Pairing> }

UncheckedPlan is Json

// These four begin with a pan.
type Founder = Int where 0 <= it < 4

test "a saved plan is accepted just when a person could have made it" (
  wanted: List<(Founder?, Founder)>,
  phrase: Phrase,
) {
  var game = if each(false, true) { on_panorama_night() } else { on_first_gig_night() }
  crews: List<List<Int>> = [[], [1, 2], [1], [0, 3]]
  crew = each(crews)
  lessons = wanted.map(((teacher, pupil)) => Pairing {
    teacher: if teacher is some(id) { :player(id) } else { :arranger },
    pupil,
    phrase,
  })

  written = json.encode(UncheckedPlan { crew, lessons })
  save = json.encode(game).replace(blank_plan + `,"diary"`, written + `,"diary"`)
  game.set_gig_booked(not crew.is_empty())
  for lesson in lessons { game.add_pairing(lesson) }
  could_be_made = game.plan.crew == crew and game.plan.pairings == lessons
  expect (read_save(save) is not none) == could_be_made
}

test "a saved sectional is accepted just when a person could have planned it" (
  wanted: List<(Id, Bool)>,
) {
  var game = eighth_evening()
  places = wanted.map(((pupil, is_intro)) => place(pupil, if is_intro { :intro } else { :verse }))
  written = json.encode(UncheckedPlan { crew: [], lessons: places })
  save = json.encode(game).replace(blank_plan + `,"diary"`, written + `,"diary"`)
  for wanted_place in places { game.add_pairing(wanted_place) }
  expect (read_save(save) is not none) == (game.plan.pairings == places)
}

// site/test/speaker.mjs listens for these strokes from the real speaker. Each is its voice, step,
// pitch, cents, lateness and force.
data Recital { tempo: Int, passes: List<List<(Voice, Int, Int, Int, Int, Int)>> }

Recital is Json

const first_release_save: [u8] = embed "../../test/speaker/save.json"
const first_release_strokes: [u8] = embed "../../test/speaker/strokes.json"

// A save holds a seed and not the tune, so if this fails, people's saved seasons will change too.
test "a season that the first release saved still loads, with the same strokes and the same mark" {
  var game = read_save(first_release_save.utf8_lossy()) else panic("it should load")
  passes = game.on_stage().map(pass => pass.strokes.map(stroke => {
    note = stroke.note
    (note.voice, Int(note.step), note.pitch, stroke.cents, stroke.late_ms, stroke.force)
  }))

  expect Recital { tempo: game.tune().tempo, passes } == json.decode<Recital>(first_release_strokes)
  game.compete()
  expect game.verdict()?.card.total() == 431
}

test "a season that was saved with its gig ticked, before lessons were set aside, opens as it was" {
  var game = third_evening_ticked()
  game.add_pairing(from_arranger(2, phrase: :jam))
  (saved, _) = json.encode(game).cut_text(`,"set_aside"`)
  opened = read_save("{saved}\}") else panic("it should load")
  expect opened.plan == game.plan and opened.band == game.band and opened.set_aside == []
}

test "a season that was saved with lessons set aside, before there were places, opens as it was" {
  (saved, _) = json.encode(third_evening_ticked()).cut_text(`,"set_aside"`)
  ending = `,"set_aside":[{"teacher":"arranger","pupil":0,"phrase":"chorus"},`
    + `{"teacher":{"player":1},"pupil":3,"phrase":"verse"},`
    + `{"teacher":{"player":1},"pupil":2,"phrase":"verse"}],"dropped":[]}`
  expect read_save("{saved}{ending}") == third_evening_ticked()
}

test "a season that was saved before pans were lent opens as it was" {
  (saved, ending) = json.encode(eighth_evening()).cut_text(`,"loans"`)
  expect ending == `:[]}` and read_save("{saved}\}") == eighth_evening()
}

test "a verdict's placing is saved under the name that earlier releases gave it" {
  var game = on_panorama_night()
  game.compete()
  expect json.encode(game).contains(`,"place":6}`) and read_save(json.encode(game)) == game
}

test "whoever was dropped is saved under the names that earlier releases gave the two lists" {
  var game = eighth_evening()
  game.add_pairing(place(3, :intro))
  game.add_pairing(from_arranger(1, phrase: :jam))
  game.set_gig_booked(true)
  for id in [3, 1] { game.make_deal(:sell_pan(id)) }
  expect json.encode(game)
    .ends_with(`,"set_aside":[],"dropped":[1],"dropped_places":[3],"loans":[]}`)
  expect read_save(json.encode(game)) == game
}

import test_tabs { css, wait }
import ./helpers { SilentSpeaker, heard, listen, open_game }
import ./rules/game { Game }
import ./rules/plan { Pairing, name_of, place }
import ./rules/playing { together }
import ./rules/programme { whole_evening }
import ./rules/seasons { after_evenings, eighth_evening, gig_night }

with test_tabs, Speaker = SilentSpeaker {}

test "the arranger plays each phrase of the melody in turn, back to back" {
  tune = Game(1).tune()
  tab = open_game(Game(1))
  tab.click("Hear the tune")
  expect tab.texts(css(".caption")) == ["Miss Pearl plays the intro"]
  wait(5s)
  expect tab.texts(css(".caption")) == ["Miss Pearl plays the verse"]
  wait(13s)
  expect tab.is_visible("Hear the tune")
  expect heard().map(strokes => strokes.map(stroke => stroke.note))
    == tune.phrases.map(phrase => tune.part(phrase, :tenor))
  for n, call in Speaker.sound.calls {
    expect (call.args.from - F64(n) * 8.0 * 60.0 / F64(tune.tempo)).abs() < 0.001
  }
}

test "Mute turns the speaker off and on" {
  tab = open_game(Game(1))
  for _ in 0..2 { tab.click("Mute") }
  expect Speaker.set_muted.calls.map(call => call.args.is_muted) == [true, false]
}

test "an evening is heard as its lessons, its gig and a run-through, with nobody in two places" {
  tab = open_game(gig_night())
  tab.click("Start the evening")
  expect listen(tab) == [
    "Miss Pearl shows Kerwin the jam",
    "Kerwin plays it back",
    "Meanwhile, at the gig: the intro, from Boysie",
    "Meanwhile, at the gig: the verse, from Asha",
    "The yard runs through the intro",
    "The yard runs through the jam",
  ]
  band = gig_night().band
  who = heard()
    .map(strokes => Set.of(strokes.map(stroke => name_of(band, stroke.by))).keys().join(" "))
  expect who == ["Miss Pearl", "Kerwin", "Boysie", "Asha", "Kerwin Marva", "Kerwin"]
  expect Speaker.sound.calls.map(call => call.args.has_iron)
    == [false, false, true, true, true, true]
}

test "a pupil is heard to repeat the very wrong note that their teacher played" {
  var game = after_evenings(6, 1)
  game.add_pairing(Pairing { teacher: :player(0), pupil: 1, phrase: :intro })
  tab = open_game(game)
  tab.click("Start the evening")
  written = game.tune().part(:intro, :tenor)[0].pitch
  (call, answer) = (heard()[0][0].note.pitch, heard()[1][0].note.pitch)
  expect answer != written and answer == call + 24
}

test "Skip goes from the lessons to the gig to the run-through, and no further" {
  tab = open_game(gig_night())
  tab.click("Start the evening")
  tab.click("Skip ahead")
  expect tab.is_visible("Meanwhile, at the gig: the intro, from Boysie")
  tab.click("Skip ahead")
  expect tab.is_visible("The yard runs through the intro") and tab.is_disabled("Skip ahead")
}

test "an evening on which nobody knows anything is silent, and so is the band" {
  tab = open_game(Game(1))
  tab.click("Just drill tonight")
  expect heard() == [] and not tab.is_visible("Hear the band")
}

test "the band can be heard at any time" {
  tab = open_game(after_evenings(7, 2))
  tab.click("Hear the band")
  expect listen(tab) == ["The yard runs through the intro", "The yard runs through the verse"]
}

test "the speaker is given all of an evening's strokes, and after Skip, all that are left" {
  var game = gig_night()
  tab = open_game(game)
  game.hold_evening()
  passes = whole_evening(game.diary[2], game.tune()).cues.map(next => next.pass.strokes)
  tab.click("Start the evening")
  wait(30s)
  expect passes.size == 6 and heard() == passes
  tab.click("Hear it again")
  tab.click("Skip ahead")
  wait(30s)
  expect heard()[8..] == passes[2..] and Speaker.sound.calls[8].args.from == 0.0
}

fn lesson_and_sectional() -> Game {
  var game = eighth_evening()
  for id in [3, 0] { game.add_pairing(place(id, :intro)) }
  game.add_pairing(Pairing { teacher: :player(1), pupil: 2, phrase: :verse })
  game
}

test "a sectional is heard after the lessons: as it came, from the drillmaster, and as he left it" {
  game = lesson_and_sectional()
  tab = open_game(game)
  tab.click("Start the evening")
  expect listen(tab)[..6] == [
    "Asha shows Kerwin the verse",
    "Kerwin plays it back",
    "The sectional plays the intro as it came",
    "The drillmaster shows them the intro",
    "The sectional plays the intro again",
    "The yard runs through the intro",
  ]

  // Marva knows six beats of the seconds' part, and Boysie all of the bass's.
  tune = game.tune()
  parts = tune.part(:intro, :seconds).filter(note => note.beat() < 6) + tune.part(:intro, :bass)
  expect heard()[2] == together(game.band, [3, 0], tune, :intro).strokes
  expect heard()[2].map(stroke => stroke.note) != parts
  expect heard()[3].map(stroke => stroke.note) == tune.part(:intro, :tenor)
  expect heard()[3].all(stroke => stroke.by == :drillmaster and stroke.cents == 0)
  expect heard()[4].map(stroke => stroke.note) == parts
  expect Speaker.sound.calls[2..5].map(call => call.args.has_iron) == [true, false, true]
}

test "Skip goes to the start of the sectional, and then past it" {
  tab = open_game(lesson_and_sectional())
  tab.click("Start the evening")
  tab.click("Skip ahead")
  expect tab.is_visible("The sectional plays the intro as it came")
  tab.click("Skip ahead")
  expect tab.is_visible("The yard runs through the intro")
}

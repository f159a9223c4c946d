import test_tabs { css, wait }
import ../helpers { SilentSpeaker, after_evenings, open_game }
import ../rules/game { Game }
import ../sound/speaker { Speaker }

with test_tabs, Speaker = SilentSpeaker {}

test "a planned lesson is drawn as an arc from the teacher to the pupil" {
  tab = open_game(Game(1))
  tab.click("Miss Pearl, intro")
  tab.click("Kerwin, intro")
  tab.click("Stop")
  expect tab.attribute(css(".arc"), "d") == "M 262 172 Q 428 107 594 172"
}

test "the crew are missing from the yard, and are the only ones at the gig" {
  tab = open_game(after_evenings(7, 2))
  tab.click("Take the gig")
  in_yard: List<Text> = ["Keisha", "Dexter", "Marva", "Kerwin", "Miss Pearl"]
  expect tab.texts(css(".musician text")) == in_yard
  tab.click("Start the evening")
  expect tab.texts(css(".musician text")) == ["Asha", "Boysie"]
  tab.click("Skip ahead")
  expect tab.texts(css(".musician text")) == in_yard
  expect tab.texts(css(".playing text")) == ["Marva", "Kerwin"]
}

test "the picture and the roll mark the notes of a wrong beat, and only those" {
  // Boysie has misheard the first beat of the intro.
  game = after_evenings(6, 1)
  melody = game.tune().part(:intro, :tenor)
  spoiled = melody.count(note => note.step < 4)
  tab = open_game(game)
  tab.click("Boysie, intro")
  wait(1s)
  expect tab.count(css(".scene .note.wrong")) == spoiled
  expect tab.count(css(".roll :is(.right, .wrong)")) <= melody.count(note => note.step <= 8)
  wait(1m * 31 / (game.tune().tempo * 4) - 850ms)
  expect tab.count(css(".roll .wrong")) == spoiled
  expect tab.count(css(".roll .right")) == melody.size - spoiled
}

test "an old evening is shown with the band as it was then" {
  var game = after_evenings(7, 1)
  game.make_deal(:buy_pan(4, :guitar))
  tab = open_game(game)
  tab.click("Hear it again")
  expect tab.count(css(".scene .guitar")) == 0
  tab.click("Stop")
  expect tab.count(css(".scene .guitar")) == 1
}

import test_tabs { css }
import ../helpers { SilentSpeaker, beads, heard, open_game, prompt }
import ../rules/game { Game }
import ../rules/plan { Lesson }
import ../sound/speaker { Speaker }

with test_tabs, Speaker = SilentSpeaker {}

test "picking a teacher plays their phrase, and shows what each free player would catch" {
  tab = open_game(Game(1))
  tab.click("Miss Pearl, verse")
  expect prompt(tab) == "Who learns the verse from Miss Pearl? Press a green cell."
  expect heard().size == 1
  expect tab.texts(css(".offered")) == ["+8 beats", "+8 beats", "+6 beats", "+8 beats"]
  tab.click("Kerwin, verse")
  expect tab.texts(css(".planned")) == ["from Miss Pearl ✕"] and tab.count(css(".offered")) == 0
  expect beads(tab, "Kerwin, verse") == (6, 0)
}

test "a planned lesson outlasts a reload, and a press on it cancels it" {
  tab = open_game(Game(1))
  tab.click("Miss Pearl, verse")
  tab.click("Kerwin, verse")
  tab.reload()
  expect tab.texts(css(".teaching")) == ["teaching 1 of 1"]
  tab.click("Kerwin, verse")
  expect tab.count(css(".planned")) == 0 and beads(tab, "Kerwin, verse") == (0, 0)
}

test "a teacher with two seats stays picked for a second pupil, and the board warns of her mistake" {
  // Asha has had the intro from the arranger, and misheard its fourth beat.
  var game = Game(2)
  game.add_lesson(Lesson { teacher: :arranger, pupil: 1, phrase: :intro })
  game.hold_evening()
  tab = open_game(game)
  expect beads(tab, "Asha, intro") == (7, 1)
  tab.click("Asha, intro")
  tab.click("Kerwin, intro")
  expect beads(tab, "Kerwin, intro") == (5, 1)
  expect tab.texts(css(".offered")) == ["+6 beats, 1 wrong", "+6 beats, 1 wrong"]
  tab.click("Marva, intro")
  expect beads(tab, "Kerwin, intro") == (3, 1) and tab.count(css(".offered")) == 0
}

test "a press that can't start a lesson says why" {
  tab = open_game(Game(1))
  tab.click("Asha, jam")
  expect prompt(tab) == "Asha hasn't been taught that phrase."
  tab.click("Miss Pearl, jam")
  tab.click("Dexter, jam")
  expect prompt(tab) == "Dexter has no pan."
  tab.click("Miss Pearl, jam")
  tab.click("Asha, jam")
  tab.click("Miss Pearl, jam")
  expect prompt(tab) == "Miss Pearl has no room for another pupil."
}

test "a pick is dropped by Done, by Escape, or by pressing it again" {
  tab = open_game(Game(1))
  tab.click("Miss Pearl, jam")
  match each("done", "escape", "again") {
    "done" => tab.click("Done")
    "escape" => tab.press("escape")
    else => tab.click("Miss Pearl, jam")
  }

  expect tab.count(css(".offered")) == 0
}

test "a double click plans a lesson, and doesn't cancel it again" {
  tab = open_game(Game(1))
  tab.double_click("Miss Pearl, jam")
  tab.double_click("Asha, jam")
  expect tab.count(css(".planned")) == 1
}

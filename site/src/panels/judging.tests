import test_tabs { css, role }
import ../helpers { SilentSpeaker, open_game }
import ../rules/game { Game }
import ../rules/seasons { after_evenings }
import ../rules/tune { Voice }
import ../sound/speaker { Speaker }
import ../words { points }

with test_tabs, Speaker = SilentSpeaker {}

test "a band that knows nothing would get nothing" {
  tab = open_game(Game(1))
  tab.click(role(:tab, "Judges"))
  expect tab.texts(css(".scorecard dd"))
    == ["0.0 / 30", "0.0 / 30", "0.0 / 20", "0.0 / 20", "0.0", "0.0 / 100"]
  expect tab.texts(css(".rumors li"))[0] == "Harbour Comets about 75"
}

test "the forecast counts the notes that are known, and rises when a pan is tuned" {
  // Boysie alone knows anything, which is the whole of the intro's bass part.
  game = after_evenings(7, 1)
  tune = game.tune()
  (known, written) =
    (tune.part(:intro, Voice.bass).size, tune.phrases.sum(phrase => tune.notes(phrase).size))
  tab = open_game(game)
  tab.click(role(:tab, "Pans"))
  before = tab.texts(css(".forecast strong"))
  tab.click("Tune Boysie's pan")
  tab.click(role(:tab, "Judges"))
  marks = tab.texts(css(".scorecard dd"))
  expect marks[0] == "{points(300 * known / written)} / 30"
  expect marks[1] == "{points(100 * known / written)} / 30"
  expect marks[3] == "{points(200 * known / written)} / 20"
  after = tab.texts(css(".forecast strong"))
  expect marks[5] == "{after[0]} / 100" and after[0] > before[0]
}

import test_tabs { css, role, wait }
import ../helpers { SilentSpeaker, heard, lend, listen, names_in, open_game, tab_for }
import ../rules/band { Band }
import ../rules/plan { Pairing }
import ../rules/seasons { after_evenings, eighth_evening }
import ../sound/speaker { Speaker }

with test_tabs, Speaker = SilentSpeaker {}

test "a mistake is traced to whoever began it, even after they've mended their own" {
  var game = after_evenings(6, 1)
  game.add_pairing(Pairing { teacher: :player(0), pupil: 1, phrase: :intro })
  game.hold_evening()
  tab = open_game(game)
  tab.click(role(:tab, "Mistakes 1"))
  expect tab.is_visible("Boysie misheard it on evening 1. Now played by Boysie and Asha.")
  tab.click("Hear Intro, beat 1: a whole tone too high")
  wait(13s)
  written = game.tune().part(:intro, :tenor)[0].pitch
  expect heard().map(strokes => strokes[0].note.pitch - written) == [0, 2 - 24, 2]

  tab.click(role(:tab, "Lessons"))
  tab.click("Miss Pearl, intro")
  tab.click("Boysie, intro")
  tab.click("Start the evening")
  tab.click(role(:tab, "Mistakes 1"))
  expect tab.is_visible("Boysie misheard it on evening 1. Now played by Asha.")
}

test "someone whose pan is lent is still listed with their mistake, but isn't heard in it" {
  tab = open_game(eighth_evening())
  lend(tab, "Marva", "Keisha")
  tab.click(tab_for(:mistakes))
  trace = tab.texts(css("[role=tabpanel] li div"))[0]
  expect trace.starts_with("Intro, beat 1:")
  expect trace.ends_with("Now played by Boysie, Asha, Kerwin and Marva.")
  tab.click(css("[aria-label^='Hear Intro, beat 1:']"))
  players: List<Text> = ["Miss Pearl", "Boysie", "Asha", "Kerwin"]
  expect listen(tab) == players.map(name => "{name} plays the intro")
  expect heard().map(pass => names_in(pass, Band())) == players
}

test "a band with no mistakes says so" {
  tab = open_game(after_evenings(7, 1))
  tab.click(role(:tab, "Mistakes"))
  expect tab.is_visible("Nobody has a wrong note. Any that creep in will be traced here.")
}

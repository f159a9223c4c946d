import json
import test_tabs { css, role }
import ../helpers { SilentSpeaker, beads, cash, heard, lessons, open_game, places, prompt }
import ../rules/game { Game }
import ../rules/loans { Loan }
import ../rules/plan { Pairing }
import ../rules/seasons { after_evenings, eighth_evening }
import ../sound/speaker { Speaker }

with test_tabs, Speaker = SilentSpeaker {}

test "picking a teacher plays their phrase, and shows what each free player would catch" {
  tab = open_game(Game(1))
  tab.click("Miss Pearl, verse")
  expect prompt(tab) == "Who learns the verse from Miss Pearl? Press a green cell."
  expect heard().size == 1
  expect tab.texts(css(".offered")) == ["+8 beats", "+8 beats", "+6 beats", "+8 beats"]
  tab.click("Kerwin, verse")
  expect tab.texts(css(".planned")) == ["from Miss Pearl ✕"] and tab.count(css(".offered")) == 0
  expect beads(tab, "Kerwin, verse") == (6, 0)
}

test "a planned lesson outlasts a reload, and a press on it cancels it" {
  tab = open_game(Game(1))
  tab.click("Miss Pearl, verse")
  tab.click("Kerwin, verse")
  tab.reload()
  expect tab.texts(css(".teaching")) == ["teaching 1 of 1"]
  tab.click("Kerwin, verse")
  expect tab.count(css(".planned")) == 0 and beads(tab, "Kerwin, verse") == (0, 0)
}

test "a teacher with two seats stays picked for a second pupil, and the board warns of her mistake" {
  // Asha has had the intro from the arranger, and misheard its fourth beat.
  var game = Game(2)
  game.add_pairing(Pairing { teacher: :arranger, pupil: 1, phrase: :intro })
  game.hold_evening()
  tab = open_game(game)
  expect beads(tab, "Asha, intro") == (7, 1)
  tab.click("Asha, intro")
  tab.click("Kerwin, intro")
  expect beads(tab, "Kerwin, intro") == (5, 1)
  expect tab.texts(css(".offered")) == ["+6 beats, 1 wrong", "+6 beats, 1 wrong"]
  tab.click("Marva, intro")
  expect beads(tab, "Kerwin, intro") == (3, 1) and tab.count(css(".offered")) == 0
}

test "a press that can't start a lesson says why" {
  tab = open_game(Game(1))
  tab.click("Asha, jam")
  expect prompt(tab) == "Asha hasn't been taught that phrase."
  tab.click("Miss Pearl, jam")
  tab.click("Dexter, jam")
  expect prompt(tab) == "Dexter has no pan."
  tab.click("Miss Pearl, jam")
  tab.click("Asha, jam")
  tab.click("Miss Pearl, jam")
  expect prompt(tab) == "Miss Pearl has no room for another pupil."
}

test "a pick is dropped by Done, by Escape, or by pressing it again" {
  tab = open_game(Game(1))
  tab.click("Miss Pearl, jam")
  match each("done", "escape", "again") {
    "done" => tab.click("Done")
    "escape" => tab.press("escape")
    else => tab.click("Miss Pearl, jam")
  }

  expect tab.count(css(".offered")) == 0
}

test "a double click plans a lesson, and doesn't cancel it again" {
  tab = open_game(Game(1))
  tab.double_click("Miss Pearl, jam")
  tab.double_click("Asha, jam")
  expect tab.count(css(".planned")) == 1
}

test "a place is for a free player with a wrong beat, and its $100 returns when it goes" {
  tab = open_game(eighth_evening())
  for cell in ["Asha, verse", "Kerwin, verse", "Drillmaster, intro"] { tab.click(cell) }
  expect prompt(tab) == "Who mends the intro, for $100 each? Press a green cell."
  expect tab.texts(css(".offered")) == ["1 mended", "3 mended"]
  expect tab.count(css(".offered:is([aria-label='Boysie, intro'], [aria-label='Marva, intro'])"))
    == 2
  tab.click("Marva, intro")
  expect cash(tab) == 500 and beads(tab, "Marva, intro") == (6, 0)
  expect places(tab) == ["Marva joins the sectional on the intro mends 3: beats 1, 2 and 6 · $100"]

  tab.click("Marva, jam")
  expect prompt(tab) == "Marva is in the sectional."
  for cell in ["Miss Pearl, jam", "Marva, jam"] { tab.click(cell) }
  expect prompt(tab) == "Marva is in the sectional." and tab.count(css(".lessons li")) == 1
  tab.click("Drillmaster, jam")
  expect prompt(tab) == "The drillmaster is on another phrase tonight."
  tab.click("Boysie, jam")
  expect prompt(tab) == "No place for Boysie. The drillmaster is on another phrase tonight."

  tab.click(each("Cancel Marva's place", "Marva, intro"))
  expect cash(tab) == 600 and places(tab) == []
  for cell in ["Drillmaster, intro", "Marva, intro"] { tab.click(cell) }
  expect cash(tab) == 500
  for target in [role(:tab, "Pans"), "More for Marva's pan", "Sell it for $225"] {
    tab.click(target)
  }

  expect cash(tab) == 825 and places(tab) == []
}

test "a press under the drillmaster that gives no place says why, and leaves him picked" {
  tab = open_game(eighth_evening())
  for cell in ["Asha, verse", "Kerwin, verse", "Drillmaster, intro"] { tab.click(cell) }
  for (name, reason) in [
    ("Asha", "is already teaching"),
    ("Kerwin", "is already in a lesson"),
    ("Dexter", "has no pan"),
  ] {
    tab.click("{name}, intro")
    expect prompt(tab) == "{name} {reason}." and tab.count(css(".offered")) == 2
  }

  tab.click("Marva, intro")
  expect prompt(tab).starts_with("Who mends the intro")
  tab.click("Boysie, intro")
  expect places(tab).size == 2 and not tab.is_visible("Done")
}

test "a press on a planned lesson cancels it while the drillmaster is picked, and he stays picked" {
  tab = open_game(eighth_evening())
  for cell in ["Asha, intro", "Marva, intro", "Drillmaster, intro"] { tab.click(cell) }
  expect tab.texts(css("[aria-label='Marva, intro']")) == ["from Asha ✕"]
  tab.click("Marva, intro")
  expect lessons(tab) == [] and places(tab) == [] and cash(tab) == 600
  expect prompt(tab) == "Who mends the intro, for $100 each? Press a green cell."
  tab.click("Marva, intro")
  expect places(tab) == ["Marva joins the sectional on the intro mends 3: beats 1, 2 and 6 · $100"]
  expect cash(tab) == 500
}

test "the drillmaster makes no sound when he's pressed, and says if he has nothing to do" {
  tab = open_game(Game(1))
  tab.click("Drillmaster, jam")
  expect prompt(tab) == "Nobody who's free to play has a wrong beat in the jam." and heard() == []
  tab.click("Asha, jam")
  expect prompt(tab) == "Asha has no wrong beat in that phrase."

  over = open_game(after_evenings(6, 12))
  over.click("Drillmaster, jam")
  expect prompt(over) == "The sectionals are over for this year."
    and over.count(css(".offered")) == 0
}

test "the drillmaster says that nobody could use a place, before he says that the tin can't pay" {
  var game = eighth_evening()
  for id in [0, 1] { game.make_deal(:chrome_pan(id)) }
  game.set_gig_booked(true)
  tab = open_game(game)
  tab.click("Drillmaster, intro")
  expect prompt(tab) == "A place costs $100, and the tin has $0."
  tab.click("Asha, intro")
  expect prompt(tab) == "Asha is at the gig."
  for cell in ["Miss Pearl, jam", "Kerwin, jam", "Drillmaster, intro"] { tab.click(cell) }
  expect prompt(tab) == "Nobody who's free to play has a wrong beat in the intro."
}

test "the drillmaster is no longer picked once another tab has ended the season" {
  tab = open_game(eighth_evening())
  is_turned_away = each(false, true)
  tab.click("Drillmaster, intro")
  if is_turned_away { tab.click("Dexter, intro") }
  tab.store(:unsent, "panyard", json.encode(after_evenings(6, 12)))
  expect not tab.is_visible("Done")
  expect prompt(tab)
    == if is_turned_away {
      "Press any phrase to hear how that player has it."
    } else {
      "The sectionals are over for this year."
    }
}

test "after the twelfth evening, a press that plays nothing says why" {
  var game = Game(6)
  for _ in 0..12 { game.hold_evening() }
  tab = open_game(game)
  tab.click("Keisha, intro")
  expect prompt(tab) == "Keisha has no pan."
  tab.click("Asha, intro")
  expect prompt(tab) == "Asha hasn't been taught that phrase." and heard() == []
  tab.click("Miss Pearl, intro")
  expect prompt(tab) == "The lessons are over, but any phrase can still be heard."
  expect heard().size == 1
}

// Boysie knows the verse, and Keisha has learned the intro on a pan that she no longer has.
fn patchy_band(evenings: Int) -> Game {
  var game = Game(6)
  for lesson in [
    Pairing { teacher: :arranger, pupil: 5, phrase: :intro },
    Pairing { teacher: :arranger, pupil: 0, phrase: :verse },
  ] {
    game.lend(Loan { owner: 3, borrower: 5 })
    game.add_pairing(lesson)
    game.hold_evening()
  }

  while game.diary.size < evenings { game.hold_evening() }

  game
}

test "at any point in the year, a player's phrase is either heard, or the board says why it isn't" {
  var game = patchy_band(each(2, 11, 12))
  if each(false, true) { game.compete() }
  tab = open_game(game)
  for player in game.band.players {
    for phrase in game.tune().phrases {
      sent = heard().size
      tab.click("{player.name()}, {phrase.name}")
      reason = if player.pan is none { "has no pan" } else { "hasn't been taught that phrase" }
      expect (heard().size == sent) == (prompt(tab) == "{player.name()} {reason}.")
      tab.press("escape")
    }
  }

  expect heard().size == 1
}

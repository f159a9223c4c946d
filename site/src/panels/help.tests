import test_tabs { css, open_tab }
import ../helpers { SilentSpeaker, cash, open_game, prompt }
import ../rules/game { Game }
import ../rules/plan { Pairing }
import ../rules/seasons { after_evenings }
import ../sound/speaker { Speaker }

with test_tabs, Speaker = SilentSpeaker {}

// The seventh player has been handed Asha's pan, and learned the intro on it.
fn with_recruit() -> Game {
  var game = Game(1)
  game.make_deal(:recruit(copy game.hopefuls[0]))
  game.swap_pans(1, 6)
  game.add_pairing(Pairing { teacher: :arranger, pupil: 6, phrase: :intro })
  game.hold_evening()
  game
}

test "the rules open and close" {
  tab = open_game(Game(1))
  tab.click("How to play")
  expect tab.count(css("dialog li")) == 8 and tab.has_text(css("dialog"), "A place costs $100")
  expect tab.has_text(css("dialog"), "More menu lends it")
  tab.click("Back to the yard")
  expect tab.count(css("dialog")) == 0
}

test "a band is given up only after a yes" {
  tab = open_game(after_evenings(7, 3))
  tab.click("How to play")
  tab.click("Start a new band")
  tab.click("Cancel")
  expect tab.is_visible("Evening 4 of 12")
  tab.click("How to play")
  tab.click("Start a new band")
  tab.click("Start over")
  tab.reload()
  expect tab.is_visible("Evening 1 of 12")
}

test "starting over in one tab is safe while another is listening to a recruit" {
  game = with_recruit()
  first = open_game(game)
  second = open_tab("/")
  first.click("{game.band.name(6)}, intro")
  second.click("How to play")
  second.click("Start a new band")
  second.click("Start over")
  for tab in [first, second] {
    expect cash(tab) == 600 and tab.count(css(".nameplate")) == 8
    expect prompt(tab).starts_with("Only Miss Pearl knows the tune.")
  }
}

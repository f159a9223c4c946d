import test_tabs { css, role }
import ../helpers { SilentSpeaker, cash, choose, open_game }
import ../rules/game { Game }
import ../sound/speaker { Speaker }

with test_tabs, Speaker = SilentSpeaker {}

test "a new pan lets its player take lessons, and a second can't be afforded" {
  tab = open_game(Game(1))
  tab.click(role(:tab, "Pans"))
  tab.click("Buy Keisha a pan")
  expect tab.is_visible("carries the melody · you have 2")
  tab.click("Guitar for $400")
  expect cash(tab) == 200 and tab.count(css(".scene .pan.guitar")) == 1
  tab.click("Buy Dexter a pan")
  expect tab.is_disabled("Bass for $400")
  tab.press("escape")
  tab.click(role(:tab, "Lessons"))
  tab.click("Miss Pearl, jam")
  expect tab.count(css(".offered")) == 5
}

test "tuning is paid for once, and mends that pan alone" {
  tab = open_game(Game(1))
  tab.click(role(:tab, "Pans"))
  expect tab.texts(css(".tuning"))[2] == "sour, 38 cents out"
  tab.click("Tune Kerwin's pan")
  expect tab.texts(css(".tuning")) == [
    "drifting, 22 cents out",
    "sweet, 10 cents out",
    "sweet, 0 cents out",
    "drifting, 16 cents out",
  ]
  expect cash(tab) == 550 and tab.is_disabled("Tune Kerwin's pan")
}

test "one press tunes every pan that needs it, if they can all be paid for" {
  tab = open_game(Game(1))
  tab.click(role(:tab, "Pans"))
  tab.click("Tune the 3 that need it for $150")
  expect cash(tab) == 450 and tab.count(css(".tune-all")) == 0
  expect tab.texts(css(".tuning")).map(text => text.contains(" 0 cents"))
    == [true, false, true, true]

  var poor = Game(1)
  for id in [0, 1] { poor.make_deal(:chrome_pan(id)) }
  other = open_game(poor)
  other.click(role(:tab, "Pans"))
  expect other.is_disabled("Tune the 3 that need it for $150")
}

test "a pan can be chromed, handed over and sold" {
  tab = open_game(Game(1))
  tab.click(role(:tab, "Pans"))
  tab.click("More for Kerwin's pan")
  tab.click("Chrome it for $300")
  tab.click("More for Kerwin's pan")
  tab.click("Hand it to Keisha")
  expect tab.texts(css(".tag")) == ["Bass", "Tenor", "No pan", "Seconds", "No pan", "Tenor"]
  expect tab.count(css(".scene .chromed")) == 1
  tab.click("More for Keisha's pan")
  tab.click("Sell it for $225")
  expect cash(tab) == 600 - 300 + 225 and tab.count(css(".chromed")) == 0
}

test "a recruit joins the yard without a pan, and a double click signs only one" {
  person = copy Game(1).hopefuls[0]
  tab = open_game(Game(1))
  tab.click(role(:tab, "Recruits"))
  tab.double_click("Recruit {person.label} for ${person.fee}")
  expect cash(tab) == 600 - person.fee and tab.count(css("li h3")) == 2
  expect tab.texts(css(".musician text"))[0] == person.label and tab.count(css(".scene .pan")) == 5
}

test "a pan is 1 cent out, or else so many cents" {
  tab = open_game(Game(6))
  for target in [role(:tab, "Pans"), "Tune Marva's pan"] { tab.click(target) }
  choose(tab, "Marva", "Chrome it for $300")
  tab.click("Just drill tonight")
  expect tab.texts(css(".tuning"))[1..]
    == ["sweet, 12 cents out", "sour, 40 cents out", "sweet, 1 cent out"]
}

import test_tabs { css, open_tab, role }
import ./helpers { SilentSpeaker, beads, lessons, listen, open_game, prompt }
import ./rules/game { Game }
import ./rules/seasons { after_evenings }

with test_tabs, Speaker = SilentSpeaker {}

test "the yard opens with six players, four pans, the arranger and $600" {
  tab = open_tab("/")
  names = tab.texts(css(".musician text")).sorted()
  expect names == ["Asha", "Boysie", "Dexter", "Keisha", "Kerwin", "Marva", "Miss Pearl"]
  expect tab.count(css(".scene .pan")) == 4 + 1
  expect tab.texts(css(".cash strong")) == ["$600"]
}

test "the README's first evening goes as it says, whatever the band's tune" {
  // Boysie mishears a beat with seed 6, and none with seed 7.
  tab = open_game(Game(u32(each(0, 1, 2, 3, 6, 7, 999_999_999))))
  tab.click("Miss Pearl, intro")
  expect prompt(tab) == "Who learns the intro from Miss Pearl? Press a green cell."
  tab.click("Boysie, intro")
  expect lessons(tab) == ["Miss Pearl teaches Boysie the intro +8 beats · 8% slip risk per beat"]
  tab.click("Start the evening")
  expect listen(tab) == [
    "Miss Pearl shows Boysie the intro",
    "Boysie plays it back",
    "The yard runs through the intro",
  ]
  expect tab.is_visible("Evening 2 of 12")
  expect tab.texts(css(".report p"))[0]
    .starts_with("Boysie got 8 beats of the intro from Miss Pearl")
  (right, wrong) = beads(tab, "Boysie, intro")
  expect right + wrong == 8
}

test "random presses and reloads don't break the page, at any point in a season" {
  set_time_limit(120s)
  evenings = each(0, 2, 11, 12)
  open_game(after_evenings(6, evenings)).run_random_steps(40)
}

test "the opening line goes once anyone is recruited" {
  tab = open_game(Game(6))
  tab.click(role(:tab, "Recruits"))
  expect tab.is_visible("Six players, twelve evenings, and a tune that has to travel by ear.")
  tab.click("Recruit Ravi for $150")
  expect tab.count(css(".premise")) == 0
  tab.reload()
  for target in [role(:tab, "Recruits"), "Recruit Camille for $220"] { tab.click(target) }
  expect tab.count(css(".premise")) == 0
  expect tab.texts(css(".musician text"))[..2] == ["Camille", "Ravi"]
}

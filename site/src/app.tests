import test_tabs { css, open_tab, role }
import ./helpers { SilentSpeaker, open_game }
import ./rules/game { Game }
import ./rules/seasons { after_evenings }

with test_tabs, Speaker = SilentSpeaker {}

test "the yard opens with six players, four pans, the arranger and $600" {
  tab = open_tab("/")
  names = tab.texts(css(".musician text")).sorted()
  expect names == ["Asha", "Boysie", "Dexter", "Keisha", "Kerwin", "Marva", "Miss Pearl"]
  expect tab.count(css(".scene .pan")) == 4 + 1
  expect tab.texts(css(".cash strong")) == ["$600"]
}

test "random presses and reloads don't break the page, at any point in a season" {
  set_time_limit(120s)
  evenings = each(0, 2, 11, 12)
  open_game(after_evenings(6, evenings)).run_random_steps(40)
}

test "the opening line goes once anyone is recruited" {
  tab = open_game(Game(6))
  tab.click(role(:tab, "Recruits"))
  expect tab.is_visible("Six players, twelve evenings, and a tune that has to travel by ear.")
  tab.click("Recruit Ravi for $150")
  expect tab.count(css(".premise")) == 0
  tab.reload()
  for target in [role(:tab, "Recruits"), "Recruit Camille for $220"] { tab.click(target) }
  expect tab.count(css(".premise")) == 0
  expect tab.texts(css(".musician text"))[..2] == ["Camille", "Ravi"]
}

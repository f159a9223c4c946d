import json
import test_tabs { css, open_blank_tab, open_tab }
import ./rules/game { Game }

with test_tabs

test "the yard opens with six players, four pans, the arranger and $600" {
  tab = open_tab("/")
  names = tab.texts(css(".musician text")).sorted()
  expect names == ["Asha", "Boysie", "Dexter", "Keisha", "Kerwin", "Marva", "Miss Pearl"]
  expect tab.count(css(".scene .pan")) == 4 + 1
  expect tab.texts(css(".cash strong")) == ["$600"]
}

test "a save that can't be read gives a new band, and says so" {
  tab = open_blank_tab()
  tab.store(:local, "panyard", json.encode(Game(1)).replace(`"cash":600`, `"cash":-5`))
  tab.visit("/")
  expect tab.is_visible("The saved band couldn't be read, so this is a new one.")
  tab.click("Suggest lessons")
  expect tab.count(css(".alert")) == 0
}

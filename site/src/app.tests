import test_tabs { css, open_tab }

with test_tabs

test "the yard opens with six players, four pans, the arranger and $600" {
  tab = open_tab("/")
  names = tab.texts(css(".musician text")).sorted()
  expect names == ["Asha", "Boysie", "Dexter", "Keisha", "Kerwin", "Marva", "Miss Pearl"]
  expect tab.count(css(".scene .pan")) == 4 + 1
  expect tab.texts(css(".cash strong")) == ["$600"]
}

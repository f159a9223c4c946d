// A loan, from the menu to the morning after.
import json
import test_tabs { BrowserTab, css, in_row, role }
import ./helpers {
  SilentSpeaker, beads, cash, choose, heard, lend, lesson_titles, lessons, listen, mark, open_game,
  pictured_at, wrong_beats,
}
import ./rules/game { Game }
import ./rules/loans { Loan }
import ./rules/seasons { eighth_evening }
import ./rules/tune { Voice }
import ./sound/speaker { Speaker }

with test_tabs, Speaker = SilentSpeaker {}

fn teach_intro(tab: BrowserTab, teacher: Str, pupil: Str) {
  for target in [role(:tab, "Lessons"), "{teacher}, intro", "{pupil}, intro", "Stop"] {
    tab.click(target)
  }
}

// What a pan's menu offers, after chrome and a sale.
fn offers(tab: BrowserTab, owner: Str) -> List<Text> {
  for target in [role(:tab, "Pans"), "More for {owner}'s pan"] { tab.click(target) }
  items = tab.texts(role(:menuitem))
  tab.press("escape")
  items[2..]
}

fn loans_offered(tab: BrowserTab, owner: Str) -> List<Text> {
  offers(tab, owner).filter(item => item.starts_with("Lend"))
}

// What a player's row on the Pans tab says of their pan.
fn row(tab: BrowserTab, name: Str) -> Text {
  tab.click(role(:tab, "Pans"))
  id = tab.texts(css(".nameplate strong")).find(name) else panic("they're in the band")
  tab.texts(css("tbody tr:nth-child({id + 1}) :is(.tag, .tuning, .loan span)")).join(" / ")
}

// The kinds of pan that Keisha has been heard on, after this many passes.
fn keisha_heard_on(since: Int) -> List<Voice> {
  strokes = heard()[since..].flat_map(pass => pass.filter(stroke => stroke.by == :player(5)))
  Set.of(strokes.map(stroke => stroke.note.voice)).keys()
}

// Keisha has Marva's pan, and is to learn the intro from Miss Pearl.
fn open_with_keishas_lesson() -> BrowserTab {
  tab = open_game(Game(6))
  lend(tab, "Marva", "Keisha")
  teach_intro(tab, "Miss Pearl", "Keisha")
  tab
}

test "a borrower learns on the pan, which outlasts a reload and is back the next evening" {
  tab = open_game(Game(6))
  expect loans_offered(tab, "Marva")
    == ["Lend it to Dexter for tonight", "Lend it to Keisha for tonight"]
  lend(tab, "Marva", "Keisha")
  expect row(tab, "Marva") == "Pan lent / drifting, 16 cents out / lent to Keisha"
  expect row(tab, "Keisha") == "Seconds / has Marva's pan tonight" and cash(tab) == 600
  expect loans_offered(tab, "Asha") == ["Lend it to Dexter for tonight"]
  teach_intro(tab, "Miss Pearl", "Keisha")
  expect lessons(tab) == ["Miss Pearl teaches Keisha the intro +8 beats · 4% slip risk per beat"]
  tab.reload()
  expect pictured_at(tab, :seconds) == ["Keisha"]
  tab.click("Start the evening")
  expect pictured_at(tab, :seconds) == ["Keisha"]
  expect listen(tab)[1] == "Keisha plays it back" and keisha_heard_on(0) == [:seconds]
  expect beads(tab, "Keisha, intro") == (8, 0) and pictured_at(tab, :seconds) == ["Marva"]
  expect row(tab, "Marva") == "Seconds / drifting, 18 cents out" and row(tab, "Keisha") == "No pan"
}

test "a borrower plays and teaches but isn't judged, and each replay has that evening's pan" {
  tab = open_with_keishas_lesson()
  var sent = heard().size
  tab.click("Start the evening")
  _ = listen(tab)
  first_time = copy heard()[sent..]
  expect mark(tab) == "0.0"
  lend(tab, "Kerwin", "Keisha")
  expect mark(tab) == "0.0"
  sent = heard().size
  tab.click("Hear the band")
  expect listen(tab) == ["The yard runs through the intro"] and keisha_heard_on(sent) == [:tenor]
  teach_intro(tab, "Keisha", "Boysie")
  expect lessons(tab) == ["Keisha teaches Boysie the intro +8 beats · 12% slip risk per beat"]
  tab.click("Start the evening")
  _ = listen(tab)
  expect beads(tab, "Boysie, intro") == (6, 2) and wrong_beats(tab, "Boysie, intro") == [3, 8]
  expect row(tab, "Kerwin") == "Tenor / sour, 42 cents out"

  sent = heard().size
  for target in ["Evening 1", "Hear it again"] { tab.click(target) }
  expect pictured_at(tab, :seconds) == ["Keisha"]
  _ = listen(tab)
  expect heard()[sent..] == first_time
  sent = heard().size
  for target in ["Evening 2", each("Hear it again", "Hear Boysie's lesson")] { tab.click(target) }
  expect pictured_at(tab, :tenor) == ["Asha", "Keisha", "Miss Pearl"]
  expect pictured_at(tab, :seconds) == ["Marva"] and keisha_heard_on(sent) == [:tenor]
}

test "taking a pan back cancels the borrower's lesson for good" {
  tab = open_with_keishas_lesson()
  for target in [role(:tab, "Pans"), "Take it back"] { tab.click(target) }
  expect lessons(tab) == [] and cash(tab) == 600 and tab.is_focused("More for Marva's pan")
  expect row(tab, "Marva") == "Seconds / drifting, 16 cents out"
  lend(tab, "Marva", "Keisha")
  expect lessons(tab) == []
}

test "a pan that's bought for the borrower ends the loan, and their lesson stays" {
  tab = open_with_keishas_lesson()
  for target in [role(:tab, "Pans"), "Buy Keisha a pan", "Guitar for $400"] { tab.click(target) }
  expect cash(tab) == 200 and row(tab, "Marva") == "Seconds / drifting, 16 cents out"
  expect lesson_titles(tab) == ["Miss Pearl teaches Keisha the intro"]
  tab.click("Start the evening")
  expect listen(tab)[1] == "Keisha plays it back" and keisha_heard_on(0) == [:guitar]
  expect row(tab, "Keisha") == "Guitar / sweet, 2 cents out"
  expect row(tab, "Marva") == "Seconds / drifting, 18 cents out"
}

test "so does a pan that's handed to them" {
  tab = open_with_keishas_lesson()
  choose(tab, "Asha", "Hand it to Keisha")
  expect ["Asha", "Marva", "Keisha"].map(name => row(tab, name))
    == ["No pan", "Seconds / drifting, 16 cents out", "Tenor / sweet, 10 cents out"]
  expect lesson_titles(tab) == ["Miss Pearl teaches Keisha the intro"]
}

test "a lent pan can be tuned by its owner, but can't change hands" {
  tab = open_game(Game(6))
  lend(tab, "Kerwin", "Dexter")
  teach_intro(tab, "Miss Pearl", "Dexter")
  expect lessons(tab) == ["Miss Pearl teaches Dexter the intro +6 beats · 13% slip risk per beat"]
  expect offers(tab, "Kerwin") == [] and not tab.is_visible("More for Dexter's pan")
  expect offers(tab, "Asha") == [
    "Lend it to Keisha for tonight",
    "Swap with Boysie",
    "Swap with Marva",
    "Hand it to Dexter",
    "Hand it to Keisha",
  ]
  tab.click("More for Kerwin's pan")
  expect tab.is_disabled("Sell it for $225") and tab.is_visible("Not while it's lent")
  tab.press("escape")
  tab.click("Tune Kerwin's pan")
  expect cash(tab) == 550 and lessons(tab)[0].ends_with(" 10% slip risk per beat")
  for target in ["Start the evening", role(:tab, "Lessons")] { tab.click(target) }
  expect beads(tab, "Dexter, intro") == (5, 1) and wrong_beats(tab, "Dexter, intro") == [5]
  expect row(tab, "Kerwin") == "Tenor / sweet, 2 cents out"
}

test "a lent pan can be chromed, and is tuned with the rest" {
  tab = open_with_keishas_lesson()
  choose(tab, "Marva", "Chrome it for $300")
  tab.click("Tune the 3 that need it for $150")
  expect cash(tab) == 150 and tab.texts(css(".musician:has(.chromed) text")) == ["Keisha"]
  tab.click("Start the evening")
  expect row(tab, "Marva") == "Seconds / sweet, 1 cent out"
}

test "a pan that's lent for the twelfth evening is back for Panorama, and none can be lent then" {
  tab = open_game(Game(6))
  for _ in 0..11 { tab.click("Just drill tonight") }
  lend(tab, "Marva", "Keisha")
  tab.click("Just drill tonight")
  expect row(tab, "Marva") == "Seconds / sour, 40 cents out"
  for owner in ["Boysie", "Asha", "Kerwin", "Marva"] { expect loans_offered(tab, owner) == [] }
}

test "the judges still count an owner whose pan is lent, and each loan is taken back alone" {
  tab = open_game(eighth_evening())
  for (owner, borrower) in [("Marva", "Keisha"), ("Asha", "Dexter")] {
    lend(tab, owner, borrower)
    expect mark(tab) == "31.4" and cash(tab) == 600
  }

  tab.click(in_row("Asha", "Take it back"))
  expect mark(tab) == "31.4" and cash(tab) == 600
  expect tab.texts(css(".loan span")) == ["lent to Keisha", "has Marva's pan tonight"]
}

test "a tab that's behind can't sell, hand over or lend a pan that another has lent" {
  var game = Game(6)
  tab = open_game(game)
  for target in [role(:tab, "Pans"), "More for Marva's pan"] { tab.click(target) }
  game.lend(Loan { owner: 3, borrower: 5 })
  tab.store(:unsent, "panyard", json.encode(game), is_heard: false)
  tab.click(each("Sell it for $225", "Hand it to Dexter", "Lend it to Dexter for tonight"))
  expect tab.stored(:unsent, "panyard") == json.encode(game) and tab.is_visible("lent to Keisha")
}

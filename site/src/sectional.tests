// A sectional, from its suggestion to the morning after.
import json
import test_tabs { BrowserTab, css, in_row, role }
import ./helpers {
  SilentSpeaker, beads, cash, choose, heard, is_drillmaster_pictured, lend, lesson_titles, listen,
  mark, notice, open_game, places, prompt, tab_for, wrong_beats,
}
import ./rules/game { Game }
import ./rules/plan { place }
import ./rules/playing { Stroke }
import ./rules/seasons { eighth_evening, unplanned_full_yard }
import ./sound/speaker { Speaker }

with test_tabs, Speaker = SilentSpeaker {}

fn obstacle(tab: BrowserTab) -> Text { tab.texts(css(".obstacle")).join("") }

// The names of those who have a place.
fn placed(tab: BrowserTab) -> List<Text> { places(tab).map(line => copy line.cut(' ').0) }

fn intros(tab: BrowserTab) -> List<List<Int>> {
  ["Boysie", "Asha", "Kerwin", "Marva"].map(name => wrong_beats(tab, "{name}, intro"))
}

fn grip(tab: BrowserTab, cell: Str) -> Text { tab.texts(css("[aria-label='{cell}']")).join("") }

fn suggested() -> BrowserTab {
  tab = open_game(eighth_evening())
  tab.click("Suggest a sectional")
  tab
}

test "the suggested sectional is paid for at once, outlasts a reload, and mends what it said" {
  tab = open_game(eighth_evening())
  expect mark(tab) == "31.4" and intros(tab) == [[1], [1, 6], [1, 8], [1, 2, 6]]
  expect grip(tab, "Boysie, jam") == "shaky" and not is_drillmaster_pictured(tab)
  expect tab.texts(css(".buttons button"))
    == ["Suggest a sectional", "Suggest lessons", "Just drill tonight"]
  tab.click("Suggest a sectional")
  expect places(tab) == [
    "Marva joins the sectional on the intro mends 3: beats 1, 2 and 6 · $100",
    "Asha joins the sectional on the intro mends 2: beats 1 and 6 · $100",
    "Boysie joins the sectional on the intro mends 1: beat 1 · sour pan · $100",
    "Kerwin joins the sectional on the intro mends 1: beat 1 · sour pan · $100",
  ]
  expect cash(tab) == 200 and is_drillmaster_pictured(tab) and obstacle(tab) == ""
  tab.reload()
  tab.click("Start the evening")
  expect intros(tab) == [[], [], [8], []] and beads(tab, "Marva, intro") == (6, 0)
  expect grip(tab, "Boysie, jam") == "settling" and grip(tab, "Boysie, verse") == "settling"
  expect cash(tab) == 200 and mark(tab) == "38.9" and is_drillmaster_pictured(tab)
  _ = listen(tab)
  expect not is_drillmaster_pictured(tab)
  tab.click(tab_for(:mistakes))
  on_intro = tab.texts(css("[role=tabpanel] li div")).filter(line => line.contains("Intro"))
  expect on_intro.size == 1
    and on_intro[0].contains("beat 8")
    and on_intro[0].ends_with("Now played by Kerwin.")
}

test "the money for a place can't be spent twice, and a pan that's tuned mends more" {
  tab = suggested()
  for target in [role(:tab, "Pans"), "More for Kerwin's pan"] { tab.click(target) }
  expect tab.is_disabled("Chrome it for $300")
  tab.press("escape")
  tab.click("Tune Kerwin's pan")
  expect places(tab)[3] == "Kerwin joins the sectional on the intro mends 2: beats 1 and 8 · $100"
  for target in ["Start the evening", role(:tab, "Lessons")] { tab.click(target) }
  expect intros(tab) == [[], [], [], []] and cash(tab) == 150 and mark(tab) == "41.7"
}

test "a gig sets places aside and returns their money, until it's unticked" {
  tab = suggested()
  tab.click("Take the gig")
  expect notice(tab) == "3 places are set aside for the gig."
  expect placed(tab) == ["Kerwin"] and cash(tab) == 500
  tab.reload()
  tab.click("Take the gig")
  expect placed(tab) == ["Kerwin", "Marva", "Asha", "Boysie"]
    and cash(tab) == 200
    and notice(tab) == ""
}

test "a place that can't be paid for again is dropped, and its player is named" {
  tab = suggested()
  for target in [
    "Take the gig",
    role(:tab, "Pans"),
    "More for Kerwin's pan",
    "Chrome it for $300",
    "Take the gig",
  ] {
    tab.click(target)
  }

  expect placed(tab) == ["Kerwin", "Marva", "Asha"] and cash(tab) == 0
  expect notice(tab) == "Boysie's place didn't come back."
  tab.click("Start the evening")
  expect notice(tab) == "" and cash(tab) == 0
}

test "loans that call the gig off bring places back, and taking the pans back undoes none of it" {
  tab = suggested()
  tab.click("Take the gig")
  lend(tab, "Asha", "Keisha")
  lend(tab, "Kerwin", "Dexter")
  for is_taken_back in [false, true] {
    if is_taken_back {
      for owner in ["Asha", "Kerwin"] { tab.click(in_row(owner, "Take it back")) }
    }

    expect not tab.is_checked("Take the gig") and tab.is_enabled("Take the gig") == is_taken_back
    expect placed(tab) == ["Marva", "Boysie"] and cash(tab) == 400
    expect notice(tab) == "Asha's and Kerwin's places didn't come back."
  }

  tab.click("Take the gig")
  expect tab.is_checked("Take the gig")
}

test "lessons and places are counted apart while they're set aside, and named apart once lost" {
  tab = open_game(eighth_evening())
  for target in [
    "Miss Pearl, jam", "Asha, jam", "Drillmaster, intro", "Marva, intro", "Take the gig",
  ] {
    tab.click(target)
  }

  expect notice(tab) == "1 lesson and 1 place are set aside for the gig."
  choose(tab, "Marva", "Sell it for $225")
  expect notice(tab) == "1 lesson is set aside for the gig."
  choose(tab, "Asha", "Sell it for $225")
  expect not tab.is_checked("Take the gig") and cash(tab) == 1050
  expect notice(tab) == "Asha's lesson didn't come back. Marva's place didn't come back."
}

// The beats of the intro on which a wrong note was struck, counting from 1.
fn heard_wrong(pass: [Stroke]) -> List<Int> {
  tune = eighth_evening().tune()
  wrong = pass.filter(stroke => not tune.notes(:intro).has(stroke.note))
  Set.of(wrong.map(stroke => stroke.note.beat() + 1)).keys()
}

test "a sectional on a gig night is heard before the gig, and sounds the same after another" {
  set_time_limit(120s)
  tab = open_game(eighth_evening())
  for target in ["Take the gig", "Suggest a sectional"] { tab.click(target) }
  expect tab.texts(css(".places span")) == ["Kerwin joins the sectional on the intro"]
  tab.click("Start the evening")
  expect listen(tab).map(caption => copy caption.cut(':').0)[..6] == [
    "The sectional plays the intro as it came",
    "The drillmaster shows them the intro",
    "The sectional plays the intro again",
    "Meanwhile, at the gig",
    "Meanwhile, at the gig",
    "The yard runs through the intro",
  ]
  first_time = heard()
  expect first_time[..3].map(pass => heard_wrong(pass)) == [[1, 8], [], [8]]
  expect (first_time[0] + first_time[2]).all(stroke => stroke.by == :player(2))
  expect intros(tab) == [[1], [1, 6], [8], [1, 2, 6]] and cash(tab) == 1250 and mark(tab) == "31.0"

  for target in ["Drillmaster, intro", "Kerwin, intro", "Start the evening"] { tab.click(target) }
  expect wrong_beats(tab, "Kerwin, intro") == []
  tab.reload()
  sent = heard().size
  for target in ["Evening 8", "Hear it again"] { tab.click(target) }
  expect is_drillmaster_pictured(tab)
  _ = listen(tab)
  expect heard()[sent..] == first_time
}

test "a sectional has only the places that the tin can pay for" {
  tab = open_game(eighth_evening())
  for target in [
    role(:tab, "Pans"),
    "Buy Dexter a pan",
    "Tenor for $450",
    role(:tab, "Lessons"),
    "Suggest a sectional",
  ] {
    tab.click(target)
  }

  expect tab.texts(css(".places span")) == ["Marva joins the sectional on the intro"]
  for cell in ["Drillmaster, intro", "Asha, intro"] { tab.click(cell) }
  expect prompt(tab) == "No place for Asha. A place costs $100, and the tin has $50."
  expect placed(tab) == ["Marva"] and cash(tab) == 50 and tab.count(css(".offered")) == 0
}

test "a suggestion that plans nothing says why, for as long as that's so" {
  tab = open_game(Game(1))
  tab.click("Suggest a sectional")
  expect obstacle(tab) == "There's nothing to mend." and places(tab) == [] and cash(tab) == 600
  tab.click("Just drill tonight")
  expect obstacle(tab) == ""

  planned = suggested()
  planned.click("Cancel Asha's place")
  planned.click("Suggest a sectional")
  expect obstacle(planned) == "A sectional is planned already, and he holds only one."
  expect placed(planned) == ["Marva", "Boysie", "Kerwin"]

  busy = open_game(eighth_evening())
  for target in ["Take the gig", "Miss Pearl, jam", "Kerwin, jam", "Suggest a sectional"] {
    busy.click(target)
  }

  expect obstacle(busy) == "Everyone who has a wrong beat is busy tonight, or has no pan."
  busy.click("Cancel Kerwin's lesson")
  expect obstacle(busy) == ""

  var game = eighth_evening()
  for id in [0, 1] { game.make_deal(:chrome_pan(id)) }
  poor = open_game(game)
  poor.click("Suggest a sectional")
  expect obstacle(poor) == "A place costs $100, and the tin has $0."
}

test "a band of twelve fills the six places, and a seventh is refused" {
  tab = open_game(unplanned_full_yard())
  expect cash(tab) == 11_250 and mark(tab) == "21.7"
  expect wrong_beats(tab, "Dexter, jam") == [1, 3, 5, 6, 7, 8]
  tab.click("Suggest a sectional")
  expect placed(tab) == ["Dexter", "Keisha", "Ravi", "Junior", "Odette", "Anil"]
  expect places(tab).all(line => line.contains("on the jam")) and tab.count(css(".coming")) == 17
  for cell in ["Drillmaster, jam", "Winston, jam"] { tab.click(cell) }
  expect prompt(tab) == "No place for Winston. The drillmaster has filled all six places."
  tab.click("Start the evening")
  expect wrong_beats(tab, "Dexter, jam") == [6, 7, 8]
    and cash(tab) == 10_650
    and mark(tab) == "30.7"
}

test "suggested lessons leave the sectional's players alone, and spend nothing" {
  tab = open_game(unplanned_full_yard())
  for button in ["Suggest a sectional", "Suggest lessons"] { tab.click(button) }
  lessons = lesson_titles(tab)
  expect placed(tab).size == 6 and not lessons.is_empty() and cash(tab) == 10_650
  expect placed(tab).all(name => lessons.all(lesson => not lesson.contains(name)))
}

test "two tabs can't spend the same money on places" {
  var game = eighth_evening()
  game.make_deal(:buy_pan(4, :tenor))
  tab = open_game(game)
  tab.click("Drillmaster, intro")
  game.add_pairing(place(3, :intro))
  tab.store(:unsent, "panyard", json.encode(game), is_heard: false)
  tab.click("Asha, intro")
  expect placed(tab) == ["Marva"] and cash(tab) == 50
}

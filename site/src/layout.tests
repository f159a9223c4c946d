// How the page fits each size of window, and what holds still. These tests need Chromium.
import test_tabs { BrowserTab, css, wait }
import ./helpers { SilentSpeaker, open_game, tab_for }
import ./panels/desk { Topic }
import ./rules/advice
import ./rules/game { Game }
import ./rules/loans { Loan }
import ./rules/seasons { after_evenings, eighth_evening, full_yard, unplanned_full_yard }
import ./sound/speaker { Speaker }

with test_tabs, Speaker = SilentSpeaker {}

test "every tab fits a phone, and so do all four phrases" {
  tab = open_game(after_evenings(6, 4))
  tab.resize(390, 800)
  tab.click("Suggest lessons")
  jam = tab.bounding_box("Asha, jam")
  expect jam.x + jam.width <= 390.0
  for topic in Topic.all {
    tab.click(tab_for(topic))
    expect not tab.overflows_horizontally(css("html"))
  }
}

test "a band of twelve fits a small phone on every tab" {
  tab = open_game(full_yard(8))
  tab.resize(each(320, 390), 800)
  for topic in Topic.all {
    tab.click(tab_for(topic))
    expect not tab.overflows_horizontally(css("html"))
  }
}

test "the sixth phrase shows whole on a phone" {
  tab = open_game(full_yard(8))
  tab.resize(390, 800)
  board = tab.bounding_box(css(".board"))
  column = tab.bounding_boxes(css("[aria-label$=', climax']"))
    + [tab.bounding_box(css("th", text: "Climax"))]
  expect column.size == 14 + 1 and column.all(box => box.x + box.width <= board.x + board.width)
}

// What the side panels and the board can be showing.
type Stage =
  | first_evening
  | five_phrases
  | lessons_planned
  | gig_ticked
  | sectionals
  | loans
  | judged

fn game_at(stage: Stage) -> Game {
  match stage {
    :first_evening => Game(7)
    :five_phrases => {
      var game = Game(7)
      while game.year < 3 {
        game.hold_evening()
        game.compete()
        game.begin_next_year()
      }

      game
    }
    :lessons_planned => full_yard(8)
    :gig_ticked => {
      var game = full_yard(9)
      game.set_gig_booked(true)
      game
    }
    :sectionals => {
      var game = unplanned_full_yard()
      advice.plan_sectional(edit game)
      game.hold_evening()
      advice.plan_sectional(edit game)
      advice.fill_plan(edit game)
      game.set_gig_booked(true)
      game
    }
    :loans => {
      var game = full_yard(8)
      for id in 6..12 {
        game.make_deal(:sell_pan(id))
        game.lend(Loan { owner: id - 6, borrower: id })
      }

      advice.fill_plan(edit game)
      game
    }
    :judged => {
      var game = full_yard(12)
      game.compete()
      game
    }
  }
}

// These are the narrowest windows that each of the page's layouts is used in.
const widths = [320, 390, 480, 700, 800, 1000]

test "nothing is too wide at any stage or on any tab, except the board under 390 px" {
  set_time_limit(120s)
  tab = open_game(game_at(each(Stage.all)))
  var too_wide = List<Text>()
  for topic in Topic.all {
    tab.click(tab_for(topic))
    for width in widths {
      tab.resize(width, 800)
      var parts: List<Str> = [
        "html", ".stage", ".panel", "[role=tablist]", ".cell", ".cell small", ".board th",
      ]
      if topic != :lessons or width >= 390 { parts.push(":has(> table)") }
      for part in parts {
        if tab.count(css(part)) > 0 and tab.overflows_horizontally(css(part)) {
          too_wide.push("{part} on {topic.label} at {width}")
        }
      }
    }
  }

  expect too_wide == []
}

// Where each of the board's rows is on the page, and how tall it is.
fn rows(tab: BrowserTab) -> List<(F64, F64)> {
  top = tab.bounding_box(css(".page")).y
  tab.bounding_boxes(css(".board tr")).map(row => ((row.y - top).round(), row.height))
}

fn has_room_for_notes(tab: BrowserTab) -> Bool {
  rooms = tab.bounding_boxes(css(".cell small:has(span:not(:empty))"))
  notes = tab.bounding_boxes(css(".cell small span:not(:empty)"))
  for at, note in notes {
    if note.height > rooms[at].height + 3.0 or note.width > rooms[at].width + 1.0 { return false }
  }

  true
}

// Games with nothing planned, and presses that bring out the longest prompts and notes.
fn ways_to_plan() -> List<(Game, List<Text>)> {
  [
    (Game(7), ["Miss Pearl, chorus", "Kerwin, chorus", "Drillmaster, chorus"]),
    (
      eighth_evening(),
      ["Marva, chorus", "Suggest a sectional", "Drillmaster, jam", "Boysie, jam", "Take the gig"],
    ),
    (
      unplanned_full_yard(),
      [
        "Boysie, jam",
        "Kerwin, intro",
        "Suggest a sectional",
        "Suggest lessons",
        "Drillmaster, jam",
        "Winston, jam",
      ],
    ),
  ]
}

test "planning never moves the board's rows, and every note fits its cell" {
  set_time_limit(120s)
  (game, presses) = each(ways_to_plan())
  tab = open_game(game, has_touch: each(false, true))
  tab.resize(each(widths[..] + [1280]), 800)
  unplanned = rows(tab)
  for target in presses {
    tab.click(target)
    expect (target, rows(tab)) == (target, unplanned)
    expect has_room_for_notes(tab) and not tab.overflows_horizontally(css("html"))
  }
}

fn press(tab: BrowserTab, target: Str, has_touch: Bool) {
  if has_touch { tab.tap(target) } else { tab.click(target) }
}

test "Asha's row is in the same place before Miss Pearl's solo, during it and after it" {
  has_touch = each(true, false)
  tab = open_game(eighth_evening(), has_touch: has_touch)
  tab.resize(each(390, 320, 412, 768), 844)
  tab.scroll_by(css(".scene"), 0.0, 150.0)
  before = tab.bounding_box("Asha, intro").y
  expect tab.bounding_box(css(".page")).y == -150.0
  press(tab, "Miss Pearl, intro", has_touch)
  expect tab.is_visible("Stop") and tab.bounding_box("Asha, intro").y == before
  wait(5s)
  expect not tab.is_visible("Stop") and tab.bounding_box("Asha, intro").y == before
}

// Where each of the board's rows is in the window.
fn rows_in_window(tab: BrowserTab) -> List<F64> {
  tab.bounding_boxes(css(".board tr")).map(row => row.y)
}

// A new game has the longest prompt. In the other, the strip has two buttons, and Asha's solo
// changes the picture to the gig.
fn ways_to_hear_solos() -> List<(Game, List<Text>)> {
  var booked = eighth_evening()
  booked.set_gig_booked(true)
  [
    (Game(7), ["Miss Pearl, chorus", "Stop", "Done"]),
    (booked, ["Miss Pearl, chorus", "Asha, intro", "Stop"]),
  ]
}

test "no solo moves the rows in the window, at any width or scroll, with a finger or a mouse" {
  set_time_limit(120s)
  (game, presses) = each(ways_to_hear_solos())
  tab = open_game(game, has_touch: each(false, true))
  tab.resize(each(widths[..] + [1280]), 480)

  // Each part of the strip and the prompt comes to the top of the window in turn. These presses go
  // straight to their buttons, since a click would first scroll to one that's out of sight.
  for scrolled in 0..=480 by 30 {
    expect tab.bounding_box(css(".page")).y == -F64(scrolled)
    before = rows_in_window(tab)
    for target in presses {
      tab.fire_event(target, "click")
      expect (scrolled, target, rows_in_window(tab)) == (scrolled, target, before)
    }

    tab.scroll_by(css(".board tr:nth-child(2) .nameplate"), 0.0, 30.0)
  }
}

fn is_in_sight(tab: BrowserTab, target: Str) -> Bool {
  box = tab.bounding_box(target)
  box.y >= 0.0 and box.y + box.height <= 800.0 and box.x >= 0.0 and box.x + box.width <= 390.0
}

test "the longest menu of loans can be used to its end on a phone" {
  var game = full_yard(8)
  for id in 1..12 { game.make_deal(:sell_pan(id)) }
  tab = open_game(game)
  tab.resize(390, 800)
  for target in ["See the pans", "More for Boysie's pan"] { tab.click(target) }
  expect tab.count(css("[role=menuitem]")) == 2 + 11 + 11 and is_in_sight(tab, css("[role=menu]"))
  tab.click(each("Lend it to Winston for tonight", "Hand it to Winston"))
  expect tab.texts(css(".musician:has(.bass) text")) == ["Winston"]
}

test "on a phone, the main button and the prompt are in sight from any row, and it shows the picture" {
  tab = open_game(unplanned_full_yard())
  tab.resize(390, 800)
  for button in ["Suggest a sectional", "Suggest lessons"] { tab.click(button) }
  for cell in ["Miss Pearl, intro", "Drillmaster, jam", "Winston, jam"] {
    tab.click(cell)
    expect [cell, "Start the evening", css(".prompt")].all(target => is_in_sight(tab, target))
    expect not tab.bounding_box(cell).overlaps(tab.bounding_box(css(".start")))
  }

  expect not is_in_sight(tab, css(".scene"))
  tab.click("Start the evening")
  wait(1s)
  expect is_in_sight(tab, css(".scene")) and tab.is_visible("Stop")
}

test "the opening line covers no name, face or tag, whatever is done on the first evening" {
  var game = Game(6)
  game.lend(Loan { owner: 3, borrower: 5 })
  for person in copy game.hopefuls[..each(0..=3)] { game.make_deal(:recruit(person)) }
  if each(false, true) { advice.fill_plan(edit game) }
  tab = open_game(game)
  if tab.count(css(".premise")) == 0 { return }
  for width in widths[..] + [1280] {
    tab.resize(width, 800)
    line = tab.bounding_box(css(".premise"))
    parts = tab.bounding_boxes(css(".musician text, .musician .body > g, .with rect"))
    expect (width, parts.count(part => part.overlaps(line))) == (width, 0)
  }
}

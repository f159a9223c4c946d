// What becomes of the music that's playing when a pan changes hands.
import json
import test_tabs { BrowserTab, css, role, wait }
import ./helpers { SilentSpeaker, choose, heard, lend, listen, open_game, pictured_at, tab_for }
import ./rules/game { Game }
import ./rules/loans { Loan }
import ./rules/plan { Lesson }
import ./rules/seasons { eighth_evening }
import ./rules/shop { Deal }
import ./sound/speaker { Speaker }

with test_tabs, Speaker = SilentSpeaker {}

const whole_run_through: List<Text> = [
  "The yard runs through the intro",
  "The yard runs through the verse",
  "The yard runs through the chorus",
  "The yard runs through the jam",
]

// The one piece that was begun has been cut off, and the speaker is sent no more of it.
fn expect_stopped(tab: BrowserTab) {
  expect not tab.is_visible("Stop") and Speaker.restart.calls.size == 2
  sent = heard().size
  wait(20s)
  expect heard().size == sent
}

test "the band stops when Marva's pan is lent, and is heard again without her" {
  tab = open_game(eighth_evening())
  tab.click("Hear the band")
  expect heard()[0].any(stroke => stroke.by == :player(3))
  lend(tab, "Marva", "Keisha")
  expect_stopped(tab)
  expect pictured_at(tab, :seconds) == ["Keisha"]
  sent = heard().size
  tab.click("Hear the band")
  expect listen(tab) == whole_run_through
  expect heard()[sent..].all(pass => pass.all(stroke => stroke.by != :player(3)))
}

test "the band, Marva's solo and her mistake all stop when her pan is sold, handed over or swapped" {
  tab = open_game(eighth_evening())
  presses: List<Text> = each(
    ["Hear the band"],
    ["Marva, intro"],
    [tab_for(:mistakes), css("[aria-label^='Hear Intro, beat 2']")],
  )
  for target in presses { tab.click(target) }
  expect tab.is_visible("Stop")
  choose(tab, "Marva", each("Sell it for $225", "Hand it to Keisha", "Swap with Asha"))
  expect_stopped(tab)
}

// Keisha learned the intro on Marva's pan last night, and has borrowed it again.
fn second_loan() -> Game {
  var game = Game(6)
  game.lend(Loan { owner: 3, borrower: 5 })
  game.add_lesson(Lesson { teacher: :arranger, pupil: 5, phrase: :intro })
  game.hold_evening()
  game.lend(Loan { owner: 3, borrower: 5 })
  game
}

test "a borrower stops when the pan is taken back, or she's bought one of her own" {
  tab = open_game(second_loan())
  for target in ["Hear the band", role(:tab, "Pans")] { tab.click(target) }
  expect tab.is_visible("Stop")
  presses: List<Text> = each(["Take it back"], ["Buy Keisha a pan", "Guitar for $400"])
  for target in presses { tab.click(target) }
  expect_stopped(tab)
}

test "an evening that's started over a borrower's music is heard, though it ends her loan" {
  tab = open_game(second_loan())
  for target in ["Hear the band", "Just drill tonight"] { tab.click(target) }
  expect pictured_at(tab, :seconds) == ["Keisha"]
  expect listen(tab) == ["The yard runs through the intro"] and Speaker.restart.calls.size == 3
}

test "the band plays on while a pan is tuned, and another is bought for someone who's silent" {
  tab = open_game(eighth_evening())
  for target in [
    "Hear the band",
    role(:tab, "Pans"),
    "Tune Marva's pan",
    "Buy Dexter a pan",
    "Guitar for $400",
  ] {
    tab.click(target)
  }

  expect listen(tab) == whole_run_through and heard().size == 4
}

test "a replayed evening plays on as it happened, though Marva's pan is lent" {
  tab = open_game(eighth_evening())
  tab.click("Hear it again")
  lend(tab, "Marva", "Keisha")
  expect pictured_at(tab, :seconds) == ["Marva"]
  captions = listen(tab)
  expect captions.count(caption => caption.contains(" shows ")) == 2
  expect captions[captions.size - 4..] == whole_run_through
}

// Keisha knows the intro, and has Kerwin's pan tonight. Dexter knows nothing, and has no pan.
fn ninth_evening() -> Game {
  var game = eighth_evening()
  game.lend(Loan { owner: 2, borrower: 5 })
  game.add_lesson(Lesson { teacher: :arranger, pupil: 5, phrase: :intro })
  game.hold_evening()
  game.lend(Loan { owner: 2, borrower: 5 })
  game
}

fn after(game: Game, move: fn(edit Game)) -> Game {
  var next = copy game
  move(edit next)
  next
}

// Each game that one deal, swap, loan or evening can make of this one.
fn next_games(game: Game) -> List<Game> {
  var games = [after(game, it => it.hold_evening())]
    + game.hopefuls.map(person => after(game, it => it.make_deal(:recruit(person))))
  for id in game.band.ids() {
    games.push(after(game, it => it.take_back(id)))
    for deal in [Deal.buy_pan(id, :tenor), :sell_pan(id), :tune_pan(id), :chrome_pan(id)] {
      games.push(after(game, it => it.make_deal(deal)))
    }

    for other in game.band.ids() {
      games.push(after(game, it => it.lend(Loan { owner: id, borrower: other })))
      if other < id { games.push(after(game, it => it.swap_pans(id, other))) }
    }
  }

  games.filter(next => next != game)
}

// The presses that start each kind of music, and whether it's from an evening that's been held.
fn ways_to_listen() -> List<(List<Text>, Bool)> {
  [
    (["Hear the tune"], false),
    (["Hear the band"], false),
    (["Asha, intro"], false),
    (["Keisha, intro"], false),
    ([tab_for(:mistakes), css("[role=tabpanel] li:first-child button")], false),
    (["Hear it again"], true),
    (["Hear Keisha's lesson"], true),
  ]
}

test "after any move, music goes on just if it's of a past evening, or all in it keep their pans" {
  set_time_limit(120s)
  (presses, is_held) = each(ways_to_listen())
  game = ninth_evening()
  tab = open_game(game)
  for target in presses { tab.click(target) }
  _ = listen(tab)
  players =
    game.band.ids().filter(id => heard().any(pass => pass.any(stroke => stroke.by == :player(id))))

  // Each move is made in another tab, so that no button can be what stops the music.
  expect next_games(game).size == 30
  for next in next_games(game) {
    tab.store(:unsent, "panyard", json.encode(game))
    for button in ["Stop", "Done"] {
      if tab.is_visible(button) { tab.click(button) }
    }

    for target in presses { tab.click(target) }
    silenced = Speaker.restart.calls.size
    tab.store(:unsent, "panyard", json.encode(next))
    goes_on = is_held or players.all(id => next.band.pan(id)?.number == game.band.pan(id)?.number)
    expect tab.is_visible("Stop") == goes_on
    expect (Speaker.restart.calls.size == silenced) == goes_on
  }
}

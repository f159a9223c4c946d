// What stops the music that's playing, and what it plays on through.
import json
import test_tabs { BrowserTab, css, open_tab, role, wait }
import ./helpers {
  SilentSpeaker, choose, heard, lend, listen, names_in, open_game, picture, pictured_at, prompt,
  tab_for,
}
import ./rules/band { Band }
import ./rules/game { Game }
import ./rules/loans { Loan }
import ./rules/moves { Move, make }
import ./rules/plan { Pairing, name_of }
import ./rules/playing { Stroke, musicians }
import ./rules/seasons { eighth_evening, gig_night, second_season }
import ./sound/speaker { Speaker }

with test_tabs, Speaker = SilentSpeaker {}

const whole_run_through: List<Text> = [
  "The yard runs through the intro",
  "The yard runs through the verse",
  "The yard runs through the chorus",
  "The yard runs through the jam",
]

// The one piece that was begun has been cut off, and the speaker is sent no more of it.
fn expect_stopped(tab: BrowserTab) {
  expect not tab.is_visible("Stop") and Speaker.restart.calls.size == 2
  sent = heard().size
  wait(20s)
  expect heard().size == sent
}

test "Stop silences the speaker, and nothing more is sent to it" {
  tab = open_game(Game(1))
  tab.click("Hear the tune")
  tab.click("Stop")
  wait(20s)
  expect Speaker.restart.calls.size == 2 and heard().size == 2
}

fn hear_mistake(number: Int) -> List<Text> {
  [tab_for(:mistakes), css("[role=tabpanel] li:nth-child({number}) button")]
}

test "a pressed phrase cuts off the tune, or a mistake" {
  tab = open_game(eighth_evening())
  (presses, phrase): (List<Text>, Text) =
    each((["Hear the tune"], "intro"), (hear_mistake(1) + [tab_for(:lessons)], "verse"))
  for target in presses { tab.click(target) }
  expect tab.texts(css(".caption")) == ["Miss Pearl plays the intro"]
  tab.click("Asha, {phrase}")
  expect Speaker.restart.calls.size == 2 and listen(tab) == ["Asha plays the {phrase}"]
}

test "a pressed phrase picks its teacher, and doesn't cut off the band" {
  tab = open_game(eighth_evening())
  for target in ["Hear the band", "Asha, intro"] { tab.click(target) }
  expect prompt(tab) == "Who learns the intro from Asha? Press a green cell."
  expect Speaker.restart.calls.size == 1 and listen(tab) == whole_run_through
}

test "picking the next teacher doesn't cut off a rehearsal, but the next evening does" {
  tab = open_game(gig_night())
  tab.click("Start the evening")
  tab.click("Miss Pearl, chorus")
  expect tab.is_visible("Miss Pearl shows Kerwin the jam")
  tab.click("Asha, chorus")
  tab.click("Start the evening")
  expect tab.is_visible("Miss Pearl shows Asha the chorus")
}

test "the band stops when Marva's pan is lent, and is heard again without her" {
  tab = open_game(eighth_evening())
  tab.click("Hear the band")
  expect heard()[0].any(stroke => stroke.by == :player(3))
  lend(tab, "Marva", "Keisha")
  expect_stopped(tab)
  expect pictured_at(tab, :seconds) == ["Keisha"]
  sent = heard().size
  tab.click("Hear the band")
  expect listen(tab) == whole_run_through
  expect heard()[sent..].all(pass => pass.all(stroke => stroke.by != :player(3)))
}

test "the band, Marva's solo and her mistake all stop when her pan is sold, handed over or swapped" {
  tab = open_game(eighth_evening())
  presses: List<Text> = each(
    ["Hear the band"],
    ["Marva, intro"],
    [tab_for(:mistakes), css("[aria-label^='Hear Intro, beat 2']")],
  )
  for target in presses { tab.click(target) }
  expect tab.is_visible("Stop")
  choose(tab, "Marva", each("Sell it for $225", "Hand it to Keisha", "Swap with Asha"))
  expect_stopped(tab)
}

// Keisha learned the intro on Marva's pan last night, and has borrowed it again.
fn second_loan() -> Game {
  var game = Game(6)
  game.lend(Loan { owner: 3, borrower: 5 })
  game.add_pairing(Pairing { teacher: :arranger, pupil: 5, phrase: :intro })
  game.hold_evening()
  game.lend(Loan { owner: 3, borrower: 5 })
  game
}

test "a borrower stops when the pan is taken back, or she's bought one of her own" {
  tab = open_game(second_loan())
  for target in ["Hear the band", role(:tab, "Pans")] { tab.click(target) }
  expect tab.is_visible("Stop")
  presses: List<Text> = each(["Take it back"], ["Buy Keisha a pan", "Guitar for $400"])
  for target in presses { tab.click(target) }
  expect_stopped(tab)
}

test "an evening that's started over a borrower's music is heard, though it ends her loan" {
  tab = open_game(second_loan())
  for target in ["Hear the band", "Just drill tonight"] { tab.click(target) }
  expect pictured_at(tab, :seconds) == ["Keisha"]
  expect listen(tab) == ["The yard runs through the intro"] and Speaker.restart.calls.size == 3
}

test "the band plays on while a pan is tuned, and another is bought for someone who's silent" {
  tab = open_game(eighth_evening())
  for target in [
    "Hear the band",
    role(:tab, "Pans"),
    "Tune Marva's pan",
    "Buy Dexter a pan",
    "Guitar for $400",
  ] {
    tab.click(target)
  }

  expect listen(tab) == whole_run_through and heard().size == 4
}

test "a replayed evening plays on as it happened, though Marva's pan is lent" {
  tab = open_game(eighth_evening())
  tab.click("Hear it again")
  lend(tab, "Marva", "Keisha")
  expect pictured_at(tab, :seconds) == ["Marva"]
  captions = listen(tab)
  expect captions.count(caption => caption.contains(" shows ")) == 2
  expect captions[captions.size - 4..] == whole_run_through
}

// Keisha knows the intro, and has Kerwin's pan tonight. Dexter knows nothing, and has no pan.
fn ninth_evening() -> Game {
  var game = eighth_evening()
  game.lend(Loan { owner: 2, borrower: 5 })
  game.add_pairing(Pairing { teacher: :arranger, pupil: 5, phrase: :intro })
  game.hold_evening()
  game.lend(Loan { owner: 2, borrower: 5 })
  game
}

// Each game that one deal, swap, loan or evening can make of this one.
fn next_games(game: Game) -> List<Game> {
  var moves: List<Move> = [:evening, :recruit(0), :recruit(1), :recruit(2)]
  for id in game.band.ids() {
    moves += [:take_back(id), :buy(id, :tenor), :sell(id), :tune(id), :chrome(id)]
    for other in game.band.ids() {
      moves.push(:lend(id, other))
      if other < id { moves.push(:swap(id, other)) }
    }
  }

  games = moves.map(move => {
    var next = copy game
    make(edit next, move)
    next
  })

  games.filter(next => next != game)
}

// The presses that start some music, and the past evening that it's from, if any.
data Music { presses: List<Text>, evening: Int? = none }

fn music_on_ninth_evening() -> List<Music> {
  [
    Music { presses: ["Hear the tune"] },
    Music { presses: ["Hear the band"] },
    Music { presses: ["Asha, intro"] },
    Music { presses: ["Keisha, intro"] },
    Music { presses: hear_mistake(1) },
    Music { presses: ["Hear it again"], evening: 7 },
    Music { presses: ["Hear Keisha's lesson"], evening: 7 },
  ]
}

test "after any move, music goes on just if it's of a past evening, or all in it keep their pans" {
  set_time_limit(120s)
  Music { presses, evening } = each(music_on_ninth_evening())
  game = ninth_evening()
  tab = open_game(game)
  for target in presses { tab.click(target) }
  _ = listen(tab)
  players =
    game.band.ids().filter(id => heard().any(pass => pass.any(stroke => stroke.by == :player(id))))

  // Each move is made in another tab, so that no button can be what stops the music.
  expect next_games(game).size == 30
  for next in next_games(game) {
    tab.store(:unsent, "panyard", json.encode(game))
    for button in ["Stop", "Done"] {
      if tab.is_visible(button) { tab.click(button) }
    }

    for target in presses { tab.click(target) }
    silenced = Speaker.restart.calls.size
    tab.store(:unsent, "panyard", json.encode(next))
    goes_on = evening is not none
      or players.all(id => next.band.pan(id)?.number == game.band.pan(id)?.number)
    expect tab.is_visible("Stop") == goes_on
    expect (Speaker.restart.calls.size == silenced) == goes_on
  }
}

// Boysie, Kerwin and Marva have the first mistake, and only Kerwin has the fourth.
fn music_in_second_season() -> List<Music> {
  [
    Music { presses: ["Hear the tune"] },
    Music { presses: ["Hear the band"] },
    Music { presses: ["Marva, chorus"] },
    Music { presses: ["Boysie, jam"] },
    Music { presses: hear_mistake(1) },
    Music { presses: hear_mistake(4) },
    Music { presses: ["Evening 3", "Hear it again"], evening: 2 },
    Music { presses: ["Evening 3", css(".report li:first-child .replay")], evening: 2 },
    Music { presses: ["Evening 4", "Hear it again"], evening: 3 },
  ]
}

// What happens to tonight's gig once the music has begun.
type Twist = stays_ticked | ticked | ticked_in_other_tab | unticked | crew_changed

// Gives tonight's crew afterward. The gig wants Marva and Asha, or Boysie if Marva has no pan.
fn bring_about(twist: Twist, tab: BrowserTab) -> List<Int> {
  match twist {
    :stays_ticked => {}
    :ticked | :unticked => tab.click("Take the gig")
    :ticked_in_other_tab => open_tab("/").click("Take the gig")
    :crew_changed => {
      tab.click(role(:tab, "Pans"))
      tab.click("More for Marva's pan")
      tab.click("Hand it to Keisha")
    }
  }

  match twist {
    :unticked => []
    :crew_changed => [1, 0]
    else => [3, 1]
  }
}

// The picture has all of the crew at the gig, or everyone else in the yard, and whoever is heard is
// in it.
fn expect_pictured(tab: BrowserTab, pass: [Stroke], crew: [Int]) {
  is_away = pass.any(stroke => stroke.by is :player(id) and crew.has(id))
  there =
    musicians(Band()).filter(musician => (musician is :player(id) and crew.has(id)) == is_away)
  names = there.map(musician => name_of(Band(), musician)).sorted().join(", ")
  expect picture(tab) == "{if is_away { "The gig" } else { "The panyard" }}: {names}"
  expect tab.texts(css(".playing text")).sorted().join(", ") == names_in(pass, Band())
  expect not (is_away and tab.has_text(css(".caption"), "The yard"))
}

test "however the gig changes, music stops, or goes on with all where that evening has them" {
  set_time_limit(120s)
  Music { presses, evening } = each(music_in_second_season())
  twist = each(Twist.all)
  var game = second_season(5)
  game.set_gig_booked(twist is not :ticked | :ticked_in_other_tab)
  tab = open_game(game)
  for target in presses { tab.click(target) }
  wait(1s)
  tonight = bring_about(twist, tab)
  crew = if evening is some(number) { game.diary[number].plan.crew } else { tonight }

  // A run-through that has lost players to the gig is cut off, and so is Marva once her pan goes.
  is_cut_off = (presses[0] == "Hear the band" and twist is not :stays_ticked | :unticked)
    or ((presses == ["Marva, chorus"] or presses == hear_mistake(1)) and twist == :crew_changed)
  expect tab.is_visible("Stop") != is_cut_off
  expect Speaker.restart.calls.size == if is_cut_off { 2 } else { 1 }

  var played = 0
  while tab.is_visible("Stop") {
    expect_pictured(tab, heard()[played], crew)
    played += 1
    wait(1m * 8 / game.tune().tempo)
  }

  expect is_cut_off or played == heard().size
}

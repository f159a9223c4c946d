// What becomes of the music that's playing when a pan changes hands.
import test_tabs { BrowserTab, css, role, wait }
import ./helpers {
  SilentSpeaker, choose, eighth_evening, heard, lend, listen, open_game, pictured_at,
}
import ./rules/game { Game }
import ./rules/loans { Loan }
import ./rules/plan { Lesson }
import ./sound/speaker { Speaker }

with test_tabs, Speaker = SilentSpeaker {}

const whole_run_through: List<Text> = [
  "The yard runs through the intro",
  "The yard runs through the verse",
  "The yard runs through the chorus",
  "The yard runs through the jam",
]

// The one piece that was begun has been cut off, and the speaker is sent no more of it.
fn expect_stopped(tab: BrowserTab) {
  expect not tab.is_visible("Stop") and Speaker.restart.calls.size == 2
  sent = heard().size
  wait(20s)
  expect heard().size == sent
}

test "the band stops when Marva's pan is lent, and is heard again without her" {
  tab = open_game(eighth_evening())
  tab.click("Hear the band")
  expect heard()[0].any(stroke => stroke.by == :player(3))
  lend(tab, "Marva", "Keisha")
  expect_stopped(tab)
  expect pictured_at(tab, :seconds) == ["Keisha"]
  sent = heard().size
  tab.click("Hear the band")
  expect listen(tab) == whole_run_through
  expect heard()[sent..].all(pass => pass.all(stroke => stroke.by != :player(3)))
}

test "the band, Marva's solo and her mistake all stop when her pan is sold, handed over or swapped" {
  tab = open_game(eighth_evening())
  presses: List<Text> = each(
    ["Hear the band"],
    ["Marva, intro"],
    [css("[role=tab]:nth-child(4)"), css("[aria-label^='Hear Intro, beat 2']")],
  )
  for target in presses { tab.click(target) }
  expect tab.is_visible("Stop")
  choose(tab, "Marva", each("Sell it for $225", "Hand it to Keisha", "Swap with Asha"))
  expect_stopped(tab)
}

// Keisha learned the intro on Marva's pan last night, and has borrowed it again.
fn second_loan() -> Game {
  var game = Game(6)
  game.lend(Loan { owner: 3, borrower: 5 })
  game.add_lesson(Lesson { teacher: :arranger, pupil: 5, phrase: :intro })
  game.hold_evening()
  game.lend(Loan { owner: 3, borrower: 5 })
  game
}

test "a borrower stops when the pan is taken back, or she's bought one of her own" {
  tab = open_game(second_loan())
  for target in ["Hear the band", role(:tab, "Pans")] { tab.click(target) }
  expect tab.is_visible("Stop")
  presses: List<Text> = each(["Take it back"], ["Buy Keisha a pan", "Guitar for $400"])
  for target in presses { tab.click(target) }
  expect_stopped(tab)
}

test "an evening that's started over a borrower's music is heard, though it ends her loan" {
  tab = open_game(second_loan())
  for target in ["Hear the band", "Just drill tonight"] { tab.click(target) }
  expect pictured_at(tab, :seconds) == ["Keisha"]
  expect listen(tab) == ["The yard runs through the intro"] and Speaker.restart.calls.size == 3
}

test "the band plays on while a pan is tuned, and another is bought for someone who's silent" {
  tab = open_game(eighth_evening())
  for target in [
    "Hear the band",
    role(:tab, "Pans"),
    "Tune Marva's pan",
    "Buy Dexter a pan",
    "Guitar for $400",
  ] {
    tab.click(target)
  }

  expect listen(tab) == whole_run_through and heard().size == 4
}

test "a replayed evening plays on as it happened, though Marva's pan is lent" {
  tab = open_game(eighth_evening())
  tab.click("Hear it again")
  lend(tab, "Marva", "Keisha")
  expect pictured_at(tab, :seconds) == ["Marva"]
  captions = listen(tab)
  expect captions.count(caption => caption.contains(" shows ")) == 2
  expect captions[captions.size - 4..] == whole_run_through
}

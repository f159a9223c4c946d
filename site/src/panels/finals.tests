import json
import test_tabs { css, role, wait }
import ../helpers { SilentSpeaker, cash, heard, open_game }
import ../rules/judges { judge }
import ../rules/playing { Pass }
import ../rules/game { Game }
import ../rules/seasons { after_evenings }
import ../sound/speaker { Speaker }

with test_tabs, Speaker = SilentSpeaker {}

test "the score that's shown is the judges' mark for exactly the strokes that the speaker was given" {
  game = after_evenings(7, 12)
  tune = game.tune()
  tab = open_game(game)
  tab.click(role(:tab, "Pans"))
  tab.click("Tune Kerwin's pan")
  tab.click("Take the stage")
  wait(35s)
  expect heard().size == 8
  passes = List.filled_by(8, n => Pass { phrase: tune.phrases[n / 2], strokes: heard()[n] })
  card = judge(tune, passes)
  score = card.total()
  expect tab.texts(css(".scorecard dd"))[..5] == [
    "{points(card.arrangement)} / 30",
    "{points(card.power)} / 30",
    "{points(card.rhythm)} / 20",
    "{points(card.tone)} / 20",
    "−{points(card.penalty)}",
  ]
  expect score > 300 and tab.texts(css(".total dd")) == ["{points(score)} / 100"]
  expect tab.texts(css(".result h2")) == ["4th place, with {points(score)}"]
  expect tab.texts(css(".ours")) == ["4th", "Breadfruit Hill Steel", points(score), "$1,100"]
  expect tab.texts(css(".standings td:nth-child(3)"))
    == ["76.6", "68.9", "59.5", "49.2", "49.1", "34.0"]

  tab.click("Hear the performance again")
  wait(35s)
  expect heard()[8..] == heard()[..8]
}

test "a tab that missed another's last deal still plays the band that's judged" {
  var game = after_evenings(7, 12)
  tab = open_game(game)
  before = tab.texts(css(".forecast strong"))
  game.make_deal(:sell_pan(0))
  tab.store(:unsent, "panyard", json.encode(game), is_heard: false)
  tab.click("Take the stage")
  wait(35s)
  score = points(judge(game.tune(), game.on_stage()).total())
  expect heard() == game.on_stage().map(pass => pass.strokes)
  expect tab.texts(css(".forecast strong")) == [score] and before != [score]
}

test "the tally counts only the notes heard so far, and the result waits for the end" {
  game = after_evenings(6, 12)
  tab = open_game(game)
  tab.click("Take the stage")

  // This is just after the intro has been played twice, and so in the verse's first beat.
  wait(1m * 16 / game.tune().tempo + 200ms)
  intro = heard()[0] + heard()[1]
  wrong = intro.count(stroke => not game.tune().notes(:intro).has(stroke.note))
  expect wrong > 0 and tab.texts(css(".tally")) == ["{intro.size - wrong} right, {wrong} wrong"]
  expect tab.count(css(".result, .standings, .forecast")) == 0
  tab.click("Skip to the results")
  expect tab.count(css(".result, .standings, .forecast")) == 3
}

test "a reload in the middle of Panorama keeps the result, and the band can't be changed after it" {
  tab = open_game(after_evenings(7, 12))
  tab.click("Take the stage")
  tab.reload()
  expect tab.is_visible("Collect $750 and begin year 2") and not tab.is_visible("Take the stage")
  tab.click(role(:tab, "Pans"))
  expect tab.is_disabled("Tune Kerwin's pan") and tab.is_disabled("More for Kerwin's pan")
}

test "the prize funds the next year, which starts with a new tune and an empty board" {
  game = after_evenings(7, 12)
  tab = open_game(game)
  tab.click("Take the stage")
  tab.click("Skip to the results")
  score = tab.texts(css(".forecast strong"))[0]
  tab.click("Hear the tune")
  tab.click("Collect $750 and begin year 2")
  expect tab.is_visible("Hear the tune")
  expect cash(tab) == 600 + 750 and tab.is_visible("Evening 1 of 12")
  expect tab.count(css(".cell .right")) == 2 * 4 * 8 and tab.count(css(".cell .wrong")) == 0
  tab.click(role(:tab, "Judges"))
  expect tab.texts(css(".years li"))
    == ["Year 1: “{game.tune().title}” 4 players 5th, with {score}"]
}

test "a band that never learned a note comes last, and can still go on" {
  tab = open_game(Game(1))
  for _ in 0..12 { tab.click("Just drill tonight") }
  tab.click("Take the stage")
  wait(35s)
  expect heard().all(strokes => strokes.is_empty())
  expect tab.is_visible("6th place, with 0.0") and tab.is_visible("Collect $500 and begin year 2")
}

import json
import test_tabs { css, open_tab }
import ../helpers { SilentSpeaker, beads, cash, lend, lesson_titles, notice, open_game, prompt }
import ../rules/game { Game }
import ../rules/seasons { after_evenings, eighth_evening, third_evening }
import ../sound/speaker { Speaker }

with test_tabs, Speaker = SilentSpeaker {}

test "a lesson is listed with its risk, and the pupil has it once the evening is held" {
  tab = open_game(Game(7))
  expect tab.is_visible("Just drill tonight")
  tab.click("Miss Pearl, intro")
  tab.click("Kerwin, intro")
  expect lesson_titles(tab) == ["Miss Pearl teaches Kerwin the intro"]

  // A fair ear is 10%, and a pan that's 38 cents out adds 3%.
  expect tab.texts(css(".lessons small")) == ["+6 beats · 13% slip risk per beat"]
  tab.click("Start the evening")
  (right, wrong) = beads(tab, "Kerwin, intro")
  expect right + wrong == 6 and tab.count(css(".coming")) == 0
  expect tab.is_visible("Evening 2 of 12") and tab.count(css(".lessons li")) == 0
}

test "a second pupil takes away the first one's private lesson" {
  tab = open_game(after_evenings(7, 1))
  tab.click("Boysie, intro")
  tab.click("Kerwin, intro")
  expect tab.texts(css(".lessons small")) == ["+6 beats · 16% slip risk per beat"]
  tab.click("Marva, intro")
  expect tab.texts(css(".lessons small"))
    == ["+4 beats · 16% slip risk per beat", "+6 beats · 10% slip risk per beat"]
}

test "a suggested lesson can be canceled, and there's no suggesting when nobody can teach" {
  tab = open_game(Game(7))
  tab.click("Suggest lessons")
  expect tab.is_disabled("Suggest lessons")
  tab.click("Cancel Boysie's lesson")
  expect tab.count(css(".lessons li")) == 0 and not tab.is_disabled("Suggest lessons")
}

test "a double click spends only one evening" {
  tab = open_game(Game(7))
  tab.double_click("Just drill tonight")
  expect tab.is_visible("Evening 2 of 12")
}

test "a gig takes its crew out of their lessons, keeps them out, and pays" {
  game = after_evenings(7, 2)
  gig = game.tonights_gig() else panic("the third evening has a gig")
  tab = open_game(game)
  expect tab.is_visible("Takes your best teachers, Boysie and Asha, for the evening.")
  expect tab.texts(css(".gig b")) == ["${gig.fee}"]
  tab.click("Boysie, intro")
  tab.click("Marva, intro")
  tab.click("Take the gig")
  expect tab.count(css(".lessons li")) == 0 and tab.count(css(".tag.away")) == 2
  tab.click("Boysie, intro")
  expect prompt(tab) == "Boysie is at the gig."
  tab.click("Miss Pearl, jam")
  expect tab.count(css(".offered")) == 2
  tab.click("Start the evening")
  expect cash(tab) == 600 + gig.fee and tab.count(css(".offered")) == 0
}

test "a band that knows nothing can't take a gig" {
  tab = open_game(Game(7))
  for _ in 0..2 { tab.click("Just drill tonight") }
  expect tab.is_disabled("Take the gig")
}

test "a gig's offer goes by who holds a pan tonight, and not by who owns one" {
  tab = open_game(eighth_evening())
  lend(tab, "Marva", "Keisha")
  expect tab.is_visible("Takes your best teachers, Asha, Boysie and Kerwin, for the evening.")
  tab.click("Take the gig")
  expect tab.is_checked("Take the gig")
  lend(tab, "Asha", "Dexter")
  expect not tab.is_checked("Take the gig") and tab.is_disabled("Take the gig")
  expect tab.is_visible("They want 3 players who have a pan and know some of the tune.")
}

test "two tabs play the one game, and can't book a player twice between them" {
  first = open_game(after_evenings(7, 2))
  second = open_tab("/")
  first.click("Boysie, intro")
  second.click("Take the gig")
  first.click("Marva, intro")
  for tab in [first, second] {
    expect tab.is_checked("Take the gig") and tab.count(css(".lessons li")) == 0
  }
}

test "a tab that has fallen behind doesn't spend an evening that it hasn't shown" {
  tab = open_game(after_evenings(7, 1))
  tab.click("Suggest lessons")
  tab.store(:unsent, "panyard", json.encode(after_evenings(7, 5)), is_heard: false)
  tab.click("Start the evening")
  expect tab.texts(css("aside h2")) == ["Evening 6 of 12"]
}

const boysies = "Miss Pearl teaches Boysie the chorus"
const marvas = "Asha teaches Marva the verse"
const kerwins = "Asha teaches Kerwin the verse"

test "the lessons that a gig cancels are set aside, and come back even after a reload" {
  tab = open_game(third_evening())
  expect lesson_titles(tab) == [boysies, marvas, kerwins] and notice(tab) == ""
  tab.click("Take the gig")
  while_ticked = (lesson_titles(tab), notice(tab))
  tab.reload()
  tab.click("Take the gig")
  expect lesson_titles(tab) == [boysies, marvas, kerwins] and notice(tab) == ""
  expect while_ticked == ([], "3 lessons are set aside for the gig.")
}

test "a lesson that's planned while the gig is ticked wins, and those who lose are named" {
  tab = open_game(third_evening())
  tab.click("Take the gig")
  tab.click("Miss Pearl, jam")
  tab.click("Kerwin, jam")
  tab.click("Take the gig")
  expect lesson_titles(tab) == ["Miss Pearl teaches Kerwin the jam", marvas]
  expect notice(tab) == "Boysie's and Kerwin's lessons didn't come back."
  tab.click("Start the evening")
  expect notice(tab) == ""
}

test "a lesson doesn't come back to someone whose pan was sold" {
  tab = open_game(third_evening())
  tab.click("Take the gig")
  tab.click("See the pans")
  tab.click("More for Marva's pan")
  tab.click("Sell it for $225")
  tab.click("Take the gig")
  expect lesson_titles(tab) == [boysies, kerwins]
    and notice(tab) == "Marva's lesson didn't come back."
  tab.click("Buy Marva a pan")
  tab.click("Seconds for $450")
  expect lesson_titles(tab) == [boysies, kerwins]
}

test "lessons that are set aside teach nothing, and are forgotten when the evening starts" {
  tab = open_game(third_evening())
  tab.click("Take the gig")
  tab.click("Start the evening")
  expect cash(tab) == 600 + 400 and notice(tab) == ""
  for cell in ["Boysie, chorus", "Marva, verse", "Kerwin, verse"] {
    expect beads(tab, cell) == (0, 0)
  }

  tab.click("Just drill tonight")
  for _ in 0..2 { tab.click("Take the gig") }
  expect tab.is_visible("Evening 5 of 12") and lesson_titles(tab) == [] and notice(tab) == ""
}

test "a lesson is suggested even if its pupil would gain a beat only by being taught alone" {
  tab = open_game(after_evenings(6, 10))
  expect not tab.is_disabled("Suggest lessons")
  tab.click("Suggest lessons")
  expect lesson_titles(tab) == ["Boysie teaches Marva the intro"]
  expect tab.texts(css(".lessons li small"))[0].starts_with("+2 beats, 2 mended")
  tab.click("Start the evening")

  // A lesson that would only mend her wrong beat isn't suggested.
  expect beads(tab, "Marva, intro") == (7, 1) and tab.is_disabled("Suggest lessons")
}

test "such a lesson comes after the others, and then there's nothing more to suggest" {
  tab = open_game(after_evenings(7, 10))
  tab.click("Suggest lessons")
  expect lesson_titles(tab)
    == ["Miss Pearl teaches Kerwin the verse", "Asha teaches Boysie the jam"]
  expect tab.texts(css(".lessons li small")).map(text => text.cut_text(" · ").0)
    == ["+1 beat", "+2 beats, 2 mended"]
  expect tab.is_disabled("Suggest lessons")
}

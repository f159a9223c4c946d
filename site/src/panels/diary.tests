import test_tabs { css, wait }
import ../helpers { SilentSpeaker, heard, open_game }
import ../rules/game { Game }
import ../rules/seasons { after_evenings, eighth_evening }
import ../sound/speaker { Speaker }

with test_tabs, Speaker = SilentSpeaker {}

test "the diary tells how a mistake began and who inherited it" {
  tab = open_game(after_evenings(6, 1))
  expect tab.texts(css(".report p"))
    == ["Boysie got 8 beats of the intro from Miss Pearl, and misheard 1."]
  tab.click("Boysie, intro")
  tab.click("Asha, intro")
  tab.click("Start the evening")
  expect tab.is_visible("How evening 2 went")
  expect tab.texts(css(".report p"))
    == ["Asha got 8 beats of the intro from Boysie, and inherited 1 mistake."]
  expect (tab.count(css(".report .right")), tab.count(css(".report .wrong"))) == (7, 1)
}

test "the diary tells of a mended mistake, and of a gig" {
  tab = open_game(after_evenings(6, 1))
  tab.click("Miss Pearl, intro")
  tab.click("Boysie, intro")
  tab.click("Start the evening")
  expect tab.texts(css(".report p"))
    == ["Boysie went over the intro with Miss Pearl, and mended 1 mistake."]

  game = after_evenings(7, 2)
  other = open_game(game)
  other.click("Take the gig")
  other.click("Start the evening")
  expect other.texts(css(".report p"))
    == ["Boysie and Asha brought home ${game.gigs()[0].fee}.", "There were no lessons."]
}

test "an old evening sounds just as it did, whatever has changed since" {
  tab = open_game(Game(6))
  tab.click("Suggest lessons")
  tab.click("Start the evening")
  wait(15s)
  first_time = heard()
  tab.click("Miss Pearl, intro")
  tab.click("Boysie, intro")
  tab.click("Start the evening")
  tab.reload()
  sent = heard().size
  tab.click("Evening 1")
  tab.click("Hear it again")
  wait(15s)
  expect first_time.size == 3 and heard()[sent..] == first_time
  tab.click("Hear Boysie's lesson")
  expect heard()[sent + 3..] == first_time[..2]
}

test "each lesson's button plays that pupil's lesson" {
  (name, id) = each(("Asha", 1), ("Kerwin", 2), ("Marva", 3))
  tab = open_game(after_evenings(7, 2))
  tab.click("Hear {name}'s lesson")
  expect heard().size == 2 and heard()[1][0].by == :player(id)
}

test "the calendar marks each coming gig, and gives its terms" {
  gigs = Game(1).gigs()
  tab = open_game(Game(1))
  marked = tab.texts(css(".calendar button")).filter(day => day.ends_with("$"))
  expect marked.map(day => copy day.replace("$", "").trim()) == gigs.map(gig => "{gig.evening + 1}")
  tab.click("Evening 3")
  expect tab.is_visible("Evening 3: {gigs[0].occasion} wants 2 players, and pays ${gigs[0].fee}.")
}

test "the diary gives a sectional's cost and each player's mended beats, and plays it alone" {
  tab = open_game(eighth_evening())
  for button in ["Suggest a sectional", "Start the evening"] { tab.click(button) }
  expect tab.texts(css(".report p")) == [
    "The drillmaster held a sectional on the intro, for $400.",
    "Marva mended beats 1, 2 and 6.",
    "Asha mended beats 1 and 6.",
    "Boysie mended beat 1.",
    "Kerwin mended beat 1.",
    "There were no lessons.",
  ]
  wait(40s)
  first_time = heard()
  tab.click("Hear the sectional")
  wait(40s)
  expect heard()[first_time.size..] == first_time[..3]
}

import test_tabs { BrowserTab, css, wait }
import ../helpers {
  SilentSpeaker, heard, is_drillmaster_pictured, names_in, open_game, picture, pictured_at, tab_for,
}
import ../rules/advice
import ../rules/band { Band }
import ../rules/game { Game }
import ../rules/seasons {
  after_evenings, eighth_evening, full_yard, third_evening, unplanned_full_yard,
}
import ../rules/tune { Phrase }
import ../sound/speaker { Speaker }

with test_tabs, Speaker = SilentSpeaker {}

test "a planned lesson is drawn as an arc from the teacher to the pupil" {
  tab = open_game(Game(1))
  tab.click("Miss Pearl, intro")
  tab.click("Kerwin, intro")
  tab.click("Stop")
  expect tab.attribute(css(".arc"), "d") == "M 262 172 Q 428 107 594 172"
}

test "the crew are missing from the yard, and are the only ones at the gig" {
  tab = open_game(after_evenings(7, 2))
  tab.click("Take the gig")
  in_yard: List<Text> = ["Keisha", "Dexter", "Marva", "Kerwin", "Miss Pearl"]
  expect tab.texts(css(".musician text")) == in_yard
  tab.click("Start the evening")
  expect tab.texts(css(".musician text")) == ["Asha", "Boysie"]
  tab.click("Skip ahead")
  expect tab.texts(css(".musician text")) == in_yard
  expect tab.texts(css(".playing text")) == ["Marva", "Kerwin"]
}

test "the picture and the roll mark the notes of a wrong beat, and only those" {
  // Boysie has misheard the first beat of the intro.
  game = after_evenings(6, 1)
  melody = game.tune().part(:intro, :tenor)
  spoiled = melody.count(note => note.step < 4)
  tab = open_game(game)
  tab.click("Boysie, intro")
  wait(1s)
  expect tab.count(css(".scene .note.wrong")) == spoiled
  expect tab.count(css(".roll :is(.right, .wrong)")) <= melody.count(note => note.step <= 8)
  wait(1m * 31 / (game.tune().tempo * 4) - 850ms)
  expect tab.count(css(".roll .wrong")) == spoiled
  expect tab.count(css(".roll .right")) == melody.size - spoiled
}

test "an old evening is shown with the band as it was then" {
  var game = after_evenings(7, 1)
  game.make_deal(:buy_pan(4, :guitar))
  tab = open_game(game)
  tab.click("Hear it again")
  expect tab.count(css(".scene .guitar")) == 0
  tab.click("Stop")
  expect tab.count(css(".scene .guitar")) == 1
}

test "a pan that's bought while the band plays is pictured only once the music ends" {
  tab = open_game(eighth_evening())
  for target in ["Hear the band", tab_for(:pans), "Buy Dexter a pan", "Guitar for $400"] {
    tab.click(target)
  }

  expect tab.is_visible("The yard runs through the intro")
  while tab.is_visible("Stop") {
    expect pictured_at(tab, :guitar) == []
    wait(1s)
  }

  expect heard().size == 4 and pictured_at(tab, :guitar) == ["Dexter"]
}

// Who plays in each pass that the speaker has been given.
fn players_heard() -> List<Text> { heard().map(pass => names_in(pass, Band())) }

const whole_yard = "The panyard: Asha, Boysie, Dexter, Keisha, Kerwin, Marva, Miss Pearl"
const yard_without_crew = "The panyard: Dexter, Keisha, Kerwin, Marva, Miss Pearl"

test "while a gig is ticked, the band that's heard is those who stay, but all are marked" {
  tab = open_game(third_evening())
  tab.click("Take the gig")
  tab.click("Hear the band")
  expect tab.is_visible("The yard runs through the intro") and picture(tab) == yard_without_crew
  expect players_heard() == ["Kerwin, Marva"]
  expect tab.texts(css(".forecast strong")) == ["10.9"]
  tab.click("Stop")
  tab.click("Take the gig")
  tab.click("Hear the band")
  wait(5s)
  expect tab.is_visible("The yard runs through the verse") and picture(tab) == whole_yard
  expect players_heard()[1..] == ["Boysie, Kerwin, Marva", "Asha"]
}

test "there's no band to hear while all who know anything are at the gig" {
  var game = Game(7)
  for (pupil, phrase) in [(0, Phrase.intro), (1, Phrase.verse)] {
    game.add_pairing(Pairing { teacher: :arranger, pupil, phrase })
    game.hold_evening()
  }

  tab = open_game(game)
  tab.click("Take the gig")
  expect not tab.is_visible("Hear the band")
  tab.click("Take the gig")
  expect tab.is_visible("Hear the band")
}

test "one of the crew sounds the same as ever, but is pictured at the gig" {
  tab = open_game(third_evening())
  tab.click("Asha, verse")
  tab.click("Stop")
  tab.click("Take the gig")
  tab.click("Asha, verse")
  expect picture(tab) == "The gig: Asha, Boysie"
  expect heard()[1] == heard()[0] and heard()[1].last()?.note.beat() == 7
  tab.click("Kerwin, intro")
  expect picture(tab) == yard_without_crew and players_heard() == ["Asha", "Asha", "Kerwin"]
  expect Speaker.sound.calls.all(call => not call.args.has_iron)
}

test "a replayed evening has its own players, though they're at tonight's gig" {
  tab = open_game(third_evening())
  tab.click("Take the gig")
  tab.click("Evening 2")
  tab.click("Hear it again")
  var pictured_playing = Set<Text>()
  while tab.is_visible("Stop") {
    expect picture(tab) == whole_yard
    for name in tab.texts(css(".playing text")) { pictured_playing.add(name) }
    wait(2s)
  }

  expect pictured_playing.has("Boysie") and pictured_playing.has("Asha")
  expect players_heard().has("Boysie") and players_heard().has("Asha")
  expect picture(tab) == yard_without_crew
}

// Kerwin has a place, and the other three who have a pan are going to the gig.
fn sectional_and_gig() -> Game {
  var game = eighth_evening()
  game.set_gig_booked(true)
  game.add_pairing(Pairing { teacher: :drillmaster, pupil: 2, phrase: :intro })
  game
}

test "the drillmaster is in the yard on the evening of his sectional, and leaves once it's heard" {
  tab = open_game(sectional_and_gig())
  yard = "The panyard: Dexter, Drillmaster, Keisha, Kerwin, Miss Pearl"
  expect picture(tab) == yard
  tab.click("Start the evening")
  var seen = List<Text>()
  while tab.is_visible("Stop") {
    if seen.last() != picture(tab) { seen.push(picture(tab)) }
    wait(2s)
  }

  expect seen == [yard, "The gig: Asha, Boysie, Marva", yard] and picture(tab) == whole_yard
}

test "the drillmaster isn't in the replay of another evening, or at the gig with a soloist" {
  tab = open_game(sectional_and_gig())
  tab.click(each("Hear it again", "Asha, intro"))
  expect not is_drillmaster_pictured(tab)
  tab.click("Stop")
  expect is_drillmaster_pictured(tab)
}

// Each tag's words, after the name that it's nearest to.
fn tags(tab: BrowserTab) -> List<Text> {
  (names, boxes) = (tab.texts(css(".musician text")), tab.bounding_boxes(css(".musician text")))
  var found = List<Text>()
  for at, tag in tab.bounding_boxes(css(".with rect")) {
    distances = boxes.map(
      box => (box.x + box.width / 2.0 - tag.x - tag.width / 2.0).abs() + (box.y - tag.y).abs()
    )
    nearest = distances.find(distances.min() else panic("there are names")) else panic("it's there")
    found.push("{names[nearest]} {tab.texts(css(".with text"))[at]}")
  }

  found
}

fn crowded_evening() -> Game {
  var game = unplanned_full_yard()
  advice.plan_sectional(edit game)
  advice.fill_plan(edit game)
  game
}

test "tags say who's with whom, and each group has a color of its own" {
  tab = open_game(crowded_evening())
  expect tags(tab) == [
    "Drillmaster sectional", "Dexter in sectional", "Keisha in sectional", "Ravi in sectional",
    "Junior in sectional", "Odette in sectional", "Anil in sectional",
    "Miss Pearl teaching", "Selwyn with Miss Pearl",
    "Boysie teaching", "Asha with Boysie", "Marva with Boysie", "Kerwin with Boysie",
  ]
  colors = ["#6fe0b0", "#ffd95c", "#b9a8ff"]
  expect colors.map(color => tab.count(css(".with rect[fill='{color}']"))) == [7, 2, 4]
}

// Winston has the widest name, and teaches on this evening.
fn winstons_evening() -> Game { full_yard(10) }

test "on a phone, the tags' words are shortened, and still say who's with whom" {
  tab = open_game(crowded_evening())
  tab.resize(390, 800)
  expect tags(tab) == [
    "Drillmaster sectional", "Dexter sectional", "Keisha sectional", "Ravi sectional",
    "Junior sectional", "Odette sectional", "Anil sectional",
    "Miss Pearl teaching", "Selwyn w/Pearl",
    "Boysie teaching", "Asha w/Boysie", "Marva w/Boysie", "Kerwin w/Boysie",
  ]
}

test "on a phone, the tags' words are as large as the names, and stay on their tags" {
  tab = open_game(if each(false, true) { crowded_evening() } else { winstons_evening() })
  tab.resize(each(320, 390, 799), 800)

  // Chromium rounds a line's height, so at 320 px even the names have two.
  names = tab.bounding_boxes(css(".musician text"))
  rects = tab.bounding_boxes(css(".with rect"))
  lines = tab.bounding_boxes(css(".with .short"))
  expect lines.size == 13 and rects.size == 13
  for at, line in lines {
    expect names.any(name => (line.height - name.height).abs() < 0.1)
    expect line.height <= rects[at].height
    expect line.x >= rects[at].x and line.x + line.width <= rects[at].x + rects[at].width
  }
}

test "in a crowd there are no arcs, and no tag covers a name, a face or another tag" {
  tab = open_game(if each(false, true) { crowded_evening() } else { full_yard(8) })
  tab.resize(each(390, 1280), 800)
  scene = tab.bounding_box(css(".scene"))
  labels = tab.bounding_boxes(css(".musician text, .with rect"))
  faces = tab.bounding_boxes(css(".musician .body > g"))
  expect tab.count(css(".arc")) == 0 and labels.size >= 13 + 13
  for at, label in labels {
    expect label.x >= scene.x and label.x + label.width <= scene.x + scene.width
    expect labels[..at].all(other => not other.overlaps(label))
  }

  for tag in tab.bounding_boxes(css(".with rect")) {
    expect faces.all(face => not face.overlaps(tag))
  }

  expect not tab.overflows_horizontally(css("html"))
}

test "a small band's arcs give way to the drillmaster" {
  var game = eighth_evening()
  game.add_pairing(Pairing { teacher: :arranger, pupil: 2, phrase: :jam })
  tab = open_game(game)
  expect tab.count(css(".arc")) == 1
  tab.click("Suggest a sectional")
  expect tab.count(css(".arc")) == 0 and tab.count(css(".with")) == 2 + 4
}

test "only the players have pans at Panorama, and the drillmaster isn't there" {
  var game = crowded_evening()
  while game.has_evenings_left() {
    advice.plan_sectional(edit game)
    game.hold_evening()
  }

  tab = open_game(game)
  expect tab.count(css(".scene .pan")) == 12 + 1 and game.diary[11].plan.has_sectional()
  for button in ["Take the stage", "Skip to the results"] {
    tab.click(button)
    expect picture(tab).starts_with("The stage at Panorama") and picture(tab).contains("Miss Pearl")
    expect tab.count(css(".scene .pan")) == 12 and not is_drillmaster_pictured(tab)
  }

  tab.click("Hear the tune")
  expect tab.count(css(".scene .pan")) == 12 + 1
}

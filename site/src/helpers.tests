// What the page tests share.
import json
import test_tabs { BrowserTab, css, open_blank_tab, role, wait }
import ./panels/desk { Topic }
import ./rules/band { Band }
import ./rules/game { Game }
import ./rules/plan { name_of }
import ./rules/playing { Stroke }
import ./rules/tune { Voice }
import ./sound/speaker { Speaker }

// A test reads what was sent to this speaker from the port's list of calls.
pub data SilentSpeaker {}

pub SilentSpeaker is Speaker {
  fn restart(self) {}
  fn time_played(self) -> Duration? { none }
  fn sound(self, _strokes: [Stroke], _from: F64, _step_seconds: F64, _has_iron: Bool) {}
  fn set_muted(self, _is_muted: Bool) {}
}

pub fn open_save(text: Str, has_touch: Bool = false) -> BrowserTab {
  tab = open_blank_tab()
  if has_touch { tab.add_touch_screen() }
  tab.visit("/")
  tab.store(:unsent, "panyard", text, is_heard: false)
  tab.reload()
  tab
}

pub fn open_game(game: Game, has_touch: Bool = false) -> BrowserTab {
  open_save(json.encode(game), has_touch: has_touch)
}

// The strokes of each pass that the speaker has been given.
pub fn heard() -> List<List<Stroke>> { Speaker.sound.calls.map(call => call.args.strokes) }

// Waits until everything has been played, and gives each caption that was shown.
pub fn listen(tab: BrowserTab) -> List<Text> {
  var captions = List<Text>()
  while tab.texts(css(".caption")).first() is some(caption) {
    if captions.last() != caption { captions.push(caption) }
    wait(1s)
  }

  captions
}

// One of the tabs under the picture. Its label may be followed by a count, as in "Mistakes 3".
pub fn tab_for(topic: Topic) -> Text { css("[role=tab]", showing: topic.label) }

pub fn choose(tab: BrowserTab, owner: Str, item: Str) {
  for target in [role(:tab, "Pans"), "More for {owner}'s pan", item] { tab.click(target) }
}

pub fn lend(tab: BrowserTab, owner: Str, borrower: Str) {
  choose(tab, owner, "Lend it to {borrower} for tonight")
}

pub fn pictured_at(tab: BrowserTab, voice: Voice) -> List<Text> {
  tab.texts(css(".musician:has(.{voice.name}) text")).sorted()
}

// Where the picture is, and who's in it.
pub fn picture(tab: BrowserTab) -> Text {
  where = tab.attribute(css(".scene"), "aria-label") else panic("the picture has a label")
  "{where}: {tab.texts(css(".musician text")).sorted().join(", ")}"
}

// Who's heard in this pass.
pub fn names_in(pass: [Stroke], band: Band) -> Text {
  Set.of(pass.map(stroke => name_of(band, stroke.by))).keys().sorted().join(", ")
}

pub fn is_drillmaster_pictured(tab: BrowserTab) -> Bool {
  tab.texts(css(".musician text")).has("Drillmaster")
}

pub fn prompt(tab: BrowserTab) -> Text { tab.texts(css(".prompt p")).join("") }

// Tonight's lessons, each with what it will teach and its risk.
pub fn lessons(tab: BrowserTab) -> List<Text> { tab.texts(css(".lessons li div")) }

// Who's to teach what to whom tonight.
pub fn lesson_titles(tab: BrowserTab) -> List<Text> { tab.texts(css(".lessons span")) }

// What the page says of the lessons and places that the gig canceled.
pub fn notice(tab: BrowserTab) -> Text { tab.texts(css(".set-aside")).join("") }

// Tonight's places, each with what it will mend.
pub fn places(tab: BrowserTab) -> List<Text> { tab.texts(css(".places li div")) }

// How many right and wrong beads the board's cell with this label shows.
pub fn beads(tab: BrowserTab, label: Str) -> (Int, Int) {
  cell = "[aria-label='{label}']"
  (tab.count(css("{cell} .right")), tab.count(css("{cell} .wrong")))
}

// The board's wrong beats in one cell, counting from 1.
pub fn wrong_beats(tab: BrowserTab, cell: Str) -> List<Int> {
  [1, 2, 3, 4, 5, 6, 7, 8].filter(beat => {
    bead = ".bar:nth-child({(beat + 3) / 4}) .wrong:nth-child({(beat - 1) % 4 + 1})"
    tab.count(css("[aria-label='{cell}'] {bead}")) == 1
  })
}

pub fn mark(tab: BrowserTab) -> Text { tab.texts(css(".forecast strong")).join("") }

pub fn cash(tab: BrowserTab) -> Int {
  tab.texts(css(".cash strong"))[0].replace("$", "").replace(",", "").to_int()
    else panic("no cash is shown")
}

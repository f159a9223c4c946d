// What the page tests share.
import json
import test_tabs { BrowserTab, css, open_blank_tab, role, wait }
import ./rules/advice
import ./rules/game { Game }
import ./rules/playing { Stroke }
import ./rules/tune { Voice }
import ./sound/speaker { Speaker }

// A test reads what was sent to this speaker from the port's list of calls.
pub data SilentSpeaker {}

pub SilentSpeaker is Speaker {
  fn restart(self) {}
  fn time_played(self) -> Duration? { none }
  fn sound(self, _strokes: [Stroke], _from: F64, _step_seconds: F64, _has_iron: Bool) {}
  fn set_muted(self, _is_muted: Bool) {}
}

pub fn open_save(text: Str, has_touch: Bool = false) -> BrowserTab {
  tab = open_blank_tab()
  if has_touch { tab.add_touch_screen() }
  tab.visit("/")
  tab.store(:unsent, "panyard", text, is_heard: false)
  tab.reload()
  tab
}

pub fn open_game(game: Game, has_touch: Bool = false) -> BrowserTab {
  open_save(json.encode(game), has_touch: has_touch)
}

// The strokes of each pass that the speaker has been given.
pub fn heard() -> List<List<Stroke>> { Speaker.sound.calls.map(call => call.args.strokes) }

// Waits until everything has been played, and gives each caption that was shown.
pub fn listen(tab: BrowserTab) -> List<Text> {
  var captions = List<Text>()
  while tab.texts(css(".caption")).first() is some(caption) {
    if captions.last() != caption { captions.push(caption) }
    wait(1s)
  }

  captions
}

pub fn choose(tab: BrowserTab, owner: Str, item: Str) {
  for target in [role(:tab, "Pans"), "More for {owner}'s pan", item] { tab.click(target) }
}

pub fn lend(tab: BrowserTab, owner: Str, borrower: Str) {
  choose(tab, owner, "Lend it to {borrower} for tonight")
}

pub fn pictured_at(tab: BrowserTab, voice: Voice) -> List<Text> {
  tab.texts(css(".musician:has(.{voice.name}) text")).sorted()
}

pub fn is_drillmaster_pictured(tab: BrowserTab) -> Bool {
  tab.texts(css(".musician text")).has("Drillmaster")
}

pub fn prompt(tab: BrowserTab) -> Text { tab.texts(css(".prompt p")).join("") }

// Tonight's places, each with what it will mend.
pub fn places(tab: BrowserTab) -> List<Text> { tab.texts(css(".places li div")) }

// How many right and wrong beads the board's cell with this label shows.
pub fn beads(tab: BrowserTab, label: Str) -> (Int, Int) {
  cell = "[aria-label='{label}']"
  (tab.count(css("{cell} .right")), tab.count(css("{cell} .wrong")))
}

// The board's wrong beats in one cell, counting from 1.
pub fn wrong_beats(tab: BrowserTab, cell: Str) -> List<Int> {
  [1, 2, 3, 4, 5, 6, 7, 8].filter(beat => {
    bead = ".bar:nth-child({(beat + 3) / 4}) .wrong:nth-child({(beat - 1) % 4 + 1})"
    tab.count(css("[aria-label='{cell}'] {bead}")) == 1
  })
}

pub fn mark(tab: BrowserTab) -> Text { tab.texts(css(".forecast strong")).join("") }

// A game in which this many evenings have gone by on suggested lessons.
pub fn after_evenings(seed: u32, evenings: Int) -> Game {
  var game = Game(seed)
  for _ in 0..evenings {
    advice.fill_plan(edit game)
    game.hold_evening()
  }

  game
}

// Miss Pearl is to teach Boysie the chorus, and Asha to teach Marva and Kerwin the verse. There's a
// gig on offer, which would take Boysie and Asha.
pub fn third_evening() -> Game {
  var game = after_evenings(7, 2)
  advice.fill_plan(edit game)
  game
}

// The tin has $600, and nothing is planned. The gig on offer would take Asha, Boysie and Marva.
// Counting from 1, the intro's wrong beats are Boysie's 1, Asha's 1 and 6, Kerwin's 1 and 8, and
// Marva's 1, 2 and 6. Boysie's and Kerwin's pans are sour.
pub fn eighth_evening() -> Game { after_evenings(6, 7) }

// The second year has reached this evening, with mistakes in the band and every gig taken.
pub fn second_season(evenings: Int) -> Game {
  var game = after_evenings(6, 12)
  game.compete()
  game.begin_next_year()
  loop {
    game.set_gig_booked(true)
    advice.fill_plan(edit game)
    if game.diary.size == evenings { return game }
    game.hold_evening()
  }
}

// The fifth year has reached this evening, with twelve players, six phrases and its lessons
// suggested. The earlier years were spent at gigs, to pay for it all.
pub fn full_yard(evenings: Int) -> Game {
  var game = Game(7)
  while game.year < 5 {
    if game.diary.size < 3 { advice.fill_plan(edit game) }
    game.set_gig_booked(true)
    game.hold_evening()
    game.compete()
    game.begin_next_year()
    if game.year > 3 and game.hopefuls.last() is some(person) {
      game.make_deal(:recruit(copy person))
    }
  }

  for person in copy game.hopefuls { game.make_deal(:recruit(person)) }
  for id in game.band.ids() { game.make_deal(:buy_pan(id, Voice.all[id % 4])) }
  loop {
    advice.fill_plan(edit game)
    if game.diary.size == evenings { return game }
    game.hold_evening()
  }
}

// That band is on evening 9, with its lessons canceled.
pub fn unplanned_full_yard() -> Game {
  var game = full_yard(8)
  for id in game.band.ids() { game.cancel_lesson(id) }

  game
}

pub fn cash(tab: BrowserTab) -> Int {
  tab.texts(css(".cash strong"))[0].replace("$", "").replace(",", "").to_int()
    else panic("no cash is shown")
}

// A save may have been edited or damaged, or played on in another tab.
import json
import test_tabs { BrowserTab, css, open_blank_tab, role }
import ./helpers { SilentSpeaker, heard, open_game, open_save, tab_for }
import ./panels/desk { Topic }
import ./rules/loans { Loan }
import ./rules/seasons { after_evenings, second_season }
import ./sound/speaker { Speaker }

with test_tabs, Speaker = SilentSpeaker {}

fn is_refused(tab: BrowserTab) -> Bool {
  tab.is_visible("The saved band couldn't be read, so this is a new one.")
}

test "a save that can't be read gives a new band, and says so" {
  tab = open_save(json.encode(Game(1)).replace(`"cash":600`, `"cash":-5`))
  expect tab.is_visible("The saved band couldn't be read, so this is a new one.")
  tab.click("Suggest lessons")
  expect tab.count(css(".alert")) == 0
}

fn open_earlier_save(text: Str) -> BrowserTab {
  tab = open_blank_tab()
  tab.store(:local, "panyard", text)
  tab.visit("/")
  tab
}

test "a band that an earlier release saved carries on, and never replaces a later save" {
  tab = open_earlier_save(json.encode(after_evenings(6, 3)))
  expect tab.is_visible("Evening 4 of 12") and not is_refused(tab)
  tab.click("Just drill tonight")
  tab.reload()
  expect tab.is_visible("Evening 5 of 12")
  tab.store(:unsent, "panyard", "damaged")
  tab.reload()
  expect tab.is_visible("Evening 1 of 12") and is_refused(tab)
}

test "an earlier release's save that can't be read is refused, and left where it is" {
  tab = open_earlier_save("damaged")
  expect is_refused(tab)
  tab.click("Just drill tonight")
  expect not is_refused(tab)
  tab.reload()
  expect not is_refused(tab) and tab.stored(:local, "panyard") == "damaged"
}

test "a save is refused if its diary doesn't account for what the band knows" {
  (was, now) = each(
    (`"by":0`, `"by":40`),
    (`"by":0`, `"by":-1`),
    (`"by":0`, `"by":5`),
    (`"evening":0`, `"evening":2`),
    (`"evening":0`, `"evening":9223372036854775807`),
    (`"number":1,"band"`, `"number":9223372036854775807,"band"`),
    (`"keisha","memories":[{"beats":[]`, `"keisha","memories":[{"beats":["right"]`),
  )
  text = json.encode(after_evenings(6, 2))
  expect not is_refused(open_save(text))
  tab = open_save(text.replace(was, now))
  expect is_refused(tab)
  tab.click(role(:tab, "Mistakes"))
  expect tab.count(css(".carriers")) == 0
  tab.click("Just drill tonight")
  expect tab.stored(:unsent, "panyard.unread") == text.replace(was, now)
}

test "a save is refused if it has somebody twice, or a number that no season could reach" {
  (was, now) = each(
    (`"person":"asha"`, `"person":"boysie"`),
    (`"hopefuls":[`, `"hopefuls":["ravi","ravi",`),
    (`"hopefuls":[`, `"hopefuls":["asha",`),
    (`"crew":[],"lessons":[]`, `"crew":[0,0],"lessons":[]`),
    (`{"number":1,"voice"`, `{"number":-9223372036854775807,"voice"`),
    (`"pans_made":4`, `"pans_made":9223372036854775807`),
    (`"cash":600`, `"cash":9223372036854775807`),
    (`"seasons":0`, `"seasons":72057594037927936`),
  )
  expect is_refused(open_save(json.encode(after_evenings(6, 2)).replace(was, now)))
}

// Where the first and the last number of each field start and end. A field that's added later is
// found too.
fn numbers_in(save: Str) -> List<(Int, Int)> {
  var by_field = Map<Text, List<(Int, Int)>>()
  for start in 1..save.size {
    if not save[start].is_digit() or save[start - 1].is_digit() { continue }
    name_end = save[..start].find_last('"') else panic("a number has a field")
    name_start = save[..name_end].find_last('"') else panic("a name is in quotes")
    end = save.bytes.skip(start, ascii_set("0123456789"))
    by_field.get_or_insert(save[name_start..name_end], []).push((start, end))
  }

  Set.of(by_field.values().flat_map(found => [found[0], found[found.size - 1]])).keys()
}

// Opens each tab, and makes each kind of move that adds to a number. A panic fails the test.
fn play_on(tab: BrowserTab) {
  for topic in [Topic.judges, :mistakes, :recruits, :pans] { tab.click(tab_for(topic)) }
  tab.click("Hear it again")
  if tab.is_visible("Start the evening") {
    tab.click("Start the evening")
  } else {
    tab.click("Take the stage")
    tab.click("Skip to the results")
    tab.click(css("aside .primary"))
    tab.click(role(:tab, "Pans"))
  }

  tab.click("Buy Dexter a pan")
  if tab.is_enabled("Guitar for $400") { tab.click("Guitar for $400") }
}

// A page takes a second to play, so all of the changes that are accepted go into one save.
test "whichever number in a save is changed, the save is refused or the game goes on" {
  save = json.encode(second_season(each(2, 12)))
  wrong = each("-1", "40", "9223372036854775807", "-9223372036854775808")
  var edited = copy save
  for (start, end) in reverse numbers_in(save).sorted() {
    if read_save("{save[..start]}{wrong}{save[end..]}") is not none {
      edited = "{edited[..start]}{wrong}{edited[end..]}"
    }
  }

  tab = open_save(edited)
  expect edited != save and not is_refused(tab)
  play_on(tab)
}

fn after_panorama(take game: Game) -> Game {
  game.compete()
  game
}

fn with_ashas_pan_lent(take game: Game) -> Game {
  game.lend(Loan { owner: 1, borrower: 5 })
  game
}

// For each kind of move, a game that offers it and the presses that make it.
fn moves_on_offer() -> List<(Game, List<Text>)> {
  [
    (after_evenings(6, 2), ["Miss Pearl, jam", "Asha, jam"]),
    (after_evenings(6, 2), ["Suggest lessons"]),
    (after_evenings(6, 2), ["Suggest a sectional"]),
    (after_evenings(6, 2), ["Take the gig"]),
    (after_evenings(6, 2), ["Just drill tonight"]),
    (after_evenings(6, 2), ["See the pans", "Tune Kerwin's pan"]),
    (after_evenings(6, 2), ["See the pans", "More for Asha's pan", "Hand it to Keisha"]),
    (
      after_evenings(6, 2),
      ["See the pans", "More for Asha's pan", "Lend it to Keisha for tonight"],
    ),
    (with_ashas_pan_lent(after_evenings(6, 2)), ["See the pans", "Take it back"]),
    (second_season(0), [css(".lessons button")]),
    (after_evenings(6, 12), ["Take the stage"]),
    (after_panorama(after_evenings(6, 12)), [css("aside .primary")]),
  ]
}

test "a press on a night that's over changes nothing, and brings the tab up to date" {
  set_time_limit(120s)
  (shown, presses) = each(moves_on_offer())
  latest = each(
    second_season(2),
    second_season(12),
    after_panorama(second_season(12)),
    after_evenings(7, 2),
  )
  tab = open_game(shown)
  for target in presses[..presses.size - 1] { tab.click(target) }
  sent = heard().size
  tab.store(:unsent, "panyard", json.encode(latest), is_heard: false)
  tab.click(presses[presses.size - 1])
  expect tab.stored(:unsent, "panyard") == json.encode(latest)
  expect heard().size == sent and tab.has_text(css("hgroup p"), latest.tune().title)
}

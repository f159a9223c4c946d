// A save may have been edited or damaged. The page has to refuse it, or else work.
import json
import test_tabs { BrowserTab, css, open_blank_tab, role }
import ./helpers { SilentSpeaker, after_evenings }
import ./sound/speaker { Speaker }

with test_tabs, Speaker = SilentSpeaker {}

fn open_save(text: Str) -> BrowserTab {
  tab = open_blank_tab()
  tab.store(:local, "panyard", text)
  tab.visit("/")
  tab
}

fn is_refused(tab: BrowserTab) -> Bool {
  tab.is_visible("The saved band couldn't be read, so this is a new one.")
}

test "a save is refused if its diary doesn't account for what the band knows" {
  (was, now) = each(
    (`"by":0`, `"by":40`),
    (`"by":0`, `"by":-1`),
    (`"by":0`, `"by":5`),
    (`"evening":0`, `"evening":2`),
    (`"evening":0`, `"evening":9223372036854775807`),
    (`"number":1,"band"`, `"number":9223372036854775807,"band"`),
    (`"keisha","memories":[{"beats":[]`, `"keisha","memories":[{"beats":["right"]`),
  )
  text = json.encode(after_evenings(6, 2))
  expect not is_refused(open_save(text))
  tab = open_save(text.replace(was, now))
  expect is_refused(tab)
  tab.click(role(:tab, "Mistakes"))
  expect tab.count(css(".carriers")) == 0
}

import test_tabs { open_tab, wait }
import ../rules/tune { Note }

test "a stroke sounds at its own pitch, tuning, time and force" {
  note = Note { voice: :tenor, step: 6, pitch: 72 }
  stroke = Stroke { by: :player(0), note, cents: 15, late_ms: 250, force: 50 }
  expect cents_from_home(stroke) == -185
  expect seconds_into_pass(stroke, 0.125) == 1.0
  expect level_of(stroke) == 0.25
}

test "the real speaker plays an evening through, muted and not" with test_tabs {
  set_time_limit(120s)
  tab = open_tab("/")
  tab.click("Mute")
  tab.click("Suggest lessons")
  tab.click("Start the evening")
  tab.click("Mute")
  tab.click("Skip ahead")
  expect tab.is_visible("The yard runs through the intro")

  // The last phrase takes four real seconds to sound, however fast the test's clock goes.
  while tab.is_visible("Stop") { wait(1s) }
  expect tab.is_visible("Hear the band")
}

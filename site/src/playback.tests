import test_tabs { css, wait }
import ./helpers { SilentSpeaker, heard, open_game }
import ./rules/game { Game }

with test_tabs, Speaker = SilentSpeaker {}

test "the arranger plays each phrase of the melody in turn, back to back" {
  tune = Game(1).tune()
  tab = open_game(Game(1))
  tab.click("Hear Miss Pearl play the tune")
  expect tab.texts(css(".caption")) == ["Miss Pearl plays the intro"]
  wait(5s)
  expect tab.texts(css(".caption")) == ["Miss Pearl plays the verse"]
  wait(13s)
  expect tab.is_visible("Hear Miss Pearl play the tune")
  expect heard().map(strokes => strokes.map(stroke => stroke.note))
    == tune.phrases.map(phrase => tune.part(phrase, :tenor))
  for n, call in Speaker.sound.calls {
    expect (call.args.from - F64(n) * 8.0 * 60.0 / F64(tune.tempo)).abs() < 0.001
  }
}

test "Stop silences the speaker, and nothing more is sent to it" {
  tab = open_game(Game(1))
  tab.click("Hear Miss Pearl play the tune")
  tab.click("Stop")
  wait(20s)
  expect Speaker.restart.calls.size == 2 and heard().size == 2
}

test "Mute turns the speaker off and on" {
  tab = open_game(Game(1))
  for _ in 0..2 { tab.click("Mute") }
  expect Speaker.set_muted.calls.map(call => call.args.is_muted) == [true, false]
}

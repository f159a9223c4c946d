// Panorama night, from waiting in the wings to taking the prize home.
import icons { Icon }
import ../playback
import ../rules/panorama { Verdict, prize_for }
import ../rules/programme
import ../session
import ../words { dollars, ordinal, points }
import ./desk

fn take_stage() {
  if not session.compete() { return }
  desk.open(:judges)
  Window.scroll_into_view("stage")
  playback.play(programme.at_panorama(session.game))
}

fn begin_next_year() {
  playback.stop()
  session.begin_next_year()
  desk.open(:lessons)
}

pub view Finals() {
  if playback.judges_tally is some(tally) {
    <h2>"The judges are listening"</h2>
    <p class="tally">
      "{tally.right.with_commas()} right, " <span>"{tally.wrong.with_commas()} wrong"</span>
    </p>
    <button on.click={playback.stop()}>"Skip to the results"</button>
  } else if session.game.verdict() is some(verdict) {
    <Result verdict={verdict}/>
  } else {
    <h2>"Panorama night"</h2>
    <p>
      "The rehearsals are over. This is your last chance to tune the pans before the band rolls them down to the Savannah."
    </p>
    <button class="primary" on.click={take_stage()}>"Take the stage"</button>
  }
}

table remark(placing: Int) -> Str {
  1      => "Champions! Nobody on the hill will sleep tonight."
  2 or 3 => "The whole hill is proud, and the big bands are looking over their shoulders."
  4 or 5 => "A respectable showing. Miss Pearl is already humming next year's tune."
  else   => "A hard night, but every great band has had one."
}

view Result(verdict: Verdict) {
  <div role="status" class="result">
    <Icon name={if verdict.placing == 1 { icons.trophy } else { icons.award }} class="trophy"/>
    <h2>"{ordinal(verdict.placing)} place, with {points(verdict.card.total())}"</h2>
    <p>{remark(verdict.placing)}</p>
  </div>
  <button class="primary" on.click={begin_next_year()}>
    "Collect {dollars(prize_for(verdict.placing))} and begin year {session.game.year + 1}"
  </button>
  <button on.click={playback.play(programme.at_panorama(session.game))}>
    <Icon name={icons.play}/>
    "Hear the performance again"
  </button>
}

// The season's calendar. A past evening can be read and heard again, and a coming one shows its
// gig.
import icons { Icon }
import ../playback
import ../rules/evening { Evening, mended_by }
import ../rules/gigs { evenings_in_season }
import ../rules/plan { Pairing }
import ../rules/programme
import ../session
import ../words { dollars }
import ./beads { Beads }

pub view Diary() {
  var chosen = max(session.game.diary.size - 1, 0)
  live gigs = session.game.gigs()

  <div class="calendar" role="group" aria-label="The season">
    for number in 0..evenings_in_season {
      <button
        class="plain"
        class.past={number < session.game.diary.size}
        aria-label="Evening {number + 1}"
        aria-current={number == session.game.diary.size}
        aria-pressed={number == @chosen}
        on.click={@chosen = number}
      >
        "{number + 1}"
        <small>
          if @gigs.any(gig => gig.evening == number) { "$" }
        </small>
      </button>
    }
  </div>
  if session.game.diary.get(@chosen) is some(evening) {
    <Report evening={evening}/>
  } else if session.game.gig_on(@chosen) is some(gig) {
    <p class="coming">
      "Evening {@chosen + 1}: {gig.occasion} wants {gig.players} players, and pays {dollars(gig.fee)}."
    </p>
  } else {
    <p class="coming">
      "Evening {@chosen + 1} has no gig. Those marked $ do, and after the twelfth comes Panorama."
    </p>
  }
}

view Report(evening: Evening) {
  live recording = programme.whole_evening(evening, session.tune)
  live lessons = evening.plan.lessons()

  <header>
    <h3>"How evening {evening.number + 1} went"</h3>
    if not @recording.cues.is_empty() {
      <button class="small ghost" on.click={playback.play(@recording)}>
        <Icon name={icons.play}/>"Hear it again"
      </button>
    }
  </header>
  <ul class="report">
    for lesson in @lessons key lesson.pupil {
      <Outcome evening={evening} lesson={lesson}/>
    }
    <Sectional evening={evening}/>
    if not evening.plan.crew.is_empty() and session.game.gig_on(evening.number) is some(gig) {
      <li>
        <p>"{words.names(evening.band, evening.plan.crew)} brought home {dollars(gig.fee)}."</p>
      </li>
    }
    if @lessons.is_empty() { <li><p>"There were no lessons."</p></li> }
  </ul>
}

view Outcome(evening: Evening, lesson: Pairing) {
  <li>
    <p>{words.outcome(evening, lesson)}</p>
    <button
      class="plain replay"
      aria-label="Hear {evening.band.name(lesson.pupil)}'s lesson"
      on.click={playback.play(programme.one_lesson(evening, session.tune, lesson))}
    >
      <Beads memory={evening.outcome(lesson)}/>
      <Icon name={icons.play}/>
    </button>
  </li>
}

view Sectional(evening: Evening) {
  phrase = evening.plan.places().first()?.phrase else return

  <li>
    <p>
      "The drillmaster held a sectional on the {phrase.name}, for {dollars(evening.plan.cost())}."
    </p>
    <button
      class="plain replay"
      aria-label="Hear the sectional"
      on.click={playback.play(programme.sectional(evening, session.tune))}
    >
      "Hear it"
      <Icon name={icons.play}/>
    </button>
  </li>
  for place in evening.plan.places() key place.pupil {
    <li class="mended">
      <p>
        "{evening.band.name(place.pupil)} mended {words.beats(mended_by(evening.band, place))}."
      </p>
      <Beads memory={evening.outcome(place)}/>
    </li>
  }
}

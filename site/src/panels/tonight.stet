// The coming evening: its gig, its lessons, and the button that starts it.
import icons { Icon }
import ../picking
import ../playback
import ../rules/evening { at_best, slip_percent }
import ../rules/gigs { Gig, evenings_in_season }
import ../rules/plan { Lesson, name_of }
import ../rules/programme { whole_evening }
import ../session
import ../words { dollars }
import ./desk

fn start_evening() {
  picking.clear()
  if not session.hold_evening() { return }
  Window.scroll_into_view("stage")
  if session.game.diary.last() is some(evening) {
    playback.play(whole_evening(evening, session.tune))
  }
}

fn suggest() {
  picking.clear()
  session.suggest_lessons()
}

pub view Tonight() {
  live is_unplanned = session.plan.lessons.is_empty() and not session.game.is_gig_booked()
  live empty_handed = session.band.ids().filter(id => not session.band.has_pan(id))

  <h2>"Evening {session.game.diary.size + 1} " <small>"of {evenings_in_season}"</small></h2>
  if session.game.tonights_gig() is some(gig) { <GigOffer gig={gig}/> }
  <div class="buttons">
    <button disabled={not session.has_suggestions} on.click={suggest()}>"Suggest lessons"</button>
    <button
      class.primary={not @is_unplanned}
      on.click={if event.click_count < 2 { start_evening() }}
    >
      if @is_unplanned { "Just drill tonight" } else { "Start the evening" }
    </button>
  </div>
  <p class="set-aside" role="status">
    if not session.game.set_aside.is_empty() {
      {words.set_aside(session.game.set_aside.size)}
    } else if not session.game.dropped.is_empty() and not session.game.is_gig_booked() {
      {words.dropped(session.band, session.game.dropped)}
    }
  </p>
  <ul class="lessons" aria-label="Tonight's lessons" tabindex="-1">
    for lesson in session.plan.lessons key lesson.pupil { <PlannedLesson lesson={lesson}/> }
  </ul>
  if session.plan.lessons.is_empty() {
    <p class="muted">"No lessons yet. Anyone who's left free drills what they already know."</p>
  }
  if not @empty_handed.is_empty() {
    <p class="muted">
      "Without a pan, {words.names(session.band, @empty_handed)} can only watch. "
      <button class="link" on.click={desk.open(:pans)}>"See the pans"</button>
    </p>
  }
}

view GigOffer(gig: Gig) {
  live crew = gig.crew(session.band)

  <label class="gig" class.booked={session.game.is_gig_booked()}>
    <input
      type="checkbox"
      aria-label="Take the gig"
      checked={session.game.is_gig_booked()}
      disabled={@crew.is_empty()}
      on.change={session.set_gig_booked(checked)}
    />
    <span>
      <strong>"Gig: {gig.occasion}"</strong>
      <small>
        if @crew.is_empty() {
          "They want {gig.players} players who have a pan and know some of the tune."
        } else {
          "Takes your best teachers, {words.names(session.band, @crew)}, for the evening."
        }
      </small>
    </span>
    <b>{dollars(gig.fee)}</b>
  </label>
}

view PlannedLesson(lesson: Lesson) {
  live pupil = session.band.players[lesson.pupil]
  live hoped = at_best(session.band, lesson, session.plan.lessons_by(lesson.teacher).size == 1)
  live had = @pupil.memory(lesson.phrase)

  <li>
    <div>
      <span>
        "{name_of(session.band, lesson.teacher)} teaches {@pupil.name()} the {lesson.phrase.name}"
      </span>
      <small>
        {words.change(@had, @hoped)}
        if @hoped.beats.size > @had.beats.size {
          " · {slip_percent(session.band, lesson)}% slip risk per beat"
        }
      </small>
    </div>
    <button
      class="icon ghost small"
      aria-label="Cancel {@pupil.name()}'s lesson"
      on.click={session.cancel_lesson(lesson.pupil)}
    >
      <Icon name={icons.x}/>
    </button>
  </li>
}

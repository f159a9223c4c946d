// The coming evening: its gig, its sectional, its lessons, and the button that starts it.
import icons { Icon }
import ../picking
import ../playback
import ../rules/advice { Obstacle, sectional_obstacle }
import ../rules/evening { hoped_for, mended_by, slip_percent }
import ../rules/gigs { Gig, evenings_in_season }
import ../rules/plan { Pairing, name_of }
import ../rules/programme { whole_evening }
import ../session
import ../words { dollars }
import ./desk

fn start_evening() {
  picking.clear()
  if not session.hold_evening() { return }
  Window.scroll_into_view("stage")
  if session.game.diary.last() is some(evening) {
    playback.play(whole_evening(evening, session.tune))
  }
}

fn suggest_lessons() {
  picking.clear()
  session.suggest_lessons()
}

pub view Tonight() {
  // Why the last press on "Suggest a sectional" planned nothing. It's shown only while it's so.
  var last_obstacle: Obstacle? = none
  live is_unplanned = session.plan.pairings.is_empty() and not session.game.is_gig_booked()
  live lessons = session.plan.lessons()
  live empty_handed = session.band.ids().filter(id => not session.band.has_pan(id))

  fn suggest_sectional() {
    picking.clear()
    @last_obstacle = sectional_obstacle(session.game)
    session.suggest_sectional()
  }

  task forget_obstacle {
    restart on session.game.night()

    @last_obstacle = none
  }

  <h2>"Evening {session.game.diary.size + 1} " <small>"of {evenings_in_season}"</small></h2>
  if session.game.tonights_gig() is some(gig) { <GigOffer gig={gig}/> }
  <div class="buttons">
    <button on.click={suggest_sectional()}>"Suggest a sectional"</button>
    <button disabled={not session.has_suggestions} on.click={suggest_lessons()}>
      "Suggest lessons"
    </button>
    <div class="start">
      <button
        class.primary={not @is_unplanned}
        on.click={if event.click_count < 2 { start_evening() }}
      >
        if @is_unplanned { "Just drill tonight" } else { "Start the evening" }
      </button>
    </div>
  </div>
  <p class="obstacle" role="status">
    if @last_obstacle is some(obstacle) and sectional_obstacle(session.game) == obstacle {
      {words.no_sectional(obstacle, session.game.cash)}
    }
  </p>
  <p class="set-aside" role="status">
    if words.set_aside_notice(session.game) is some(notice) { {notice} }
  </p>
  <ul class="places" aria-label="Tonight's sectional" tabindex="-1">
    for place in session.plan.places() key place.pupil { <PlannedPlace place={place}/> }
  </ul>
  <ul class="lessons" aria-label="Tonight's lessons" tabindex="-1">
    for lesson in @lessons key lesson.pupil { <PlannedLesson lesson={lesson}/> }
  </ul>
  if @lessons.is_empty() {
    <p class="muted">"No lessons yet. Anyone who's left free drills what they already know."</p>
  }
  if not @empty_handed.is_empty() {
    <p class="muted">
      "Without a pan, {words.names(session.band, @empty_handed)} can only watch. "
      <button class="link" on.click={desk.open(:pans)}>"See the pans"</button>
    </p>
  }
}

view GigOffer(gig: Gig) {
  live crew = gig.crew(session.band)

  <label class="gig" class.booked={session.game.is_gig_booked()}>
    <input
      type="checkbox"
      aria-label="Take the gig"
      checked={session.game.is_gig_booked()}
      disabled={@crew.is_empty()}
      on.change={session.set_gig_booked(checked)}
    />
    <span>
      <strong>"Gig: {gig.occasion}"</strong>
      <small>
        if @crew.is_empty() {
          "They want {gig.players} players who have a pan and know some of the tune."
        } else {
          "Takes your best teachers, {words.names(session.band, @crew)}, for the evening."
        }
      </small>
    </span>
    <b>{dollars(gig.fee)}</b>
  </label>
}

view PlannedLesson(lesson: Pairing) {
  live pupil = session.band.players[lesson.pupil]
  live hoped = hoped_for(session.band, session.plan, lesson)
  live had = @pupil.memory(lesson.phrase)

  <li>
    <div>
      <span>
        "{name_of(session.band, lesson.teacher)} teaches {@pupil.name()} the {lesson.phrase.name}"
      </span>
      <small>
        {words.change(@had, @hoped)}
        if @hoped.beats.size > @had.beats.size {
          " · {slip_percent(session.band, lesson)}% slip risk per beat"
        }
      </small>
    </div>
    <button
      class="icon ghost small"
      aria-label="Cancel {@pupil.name()}'s lesson"
      on.click={session.cancel_pairing(lesson.pupil)}
    >
      <Icon name={icons.x}/>
    </button>
  </li>
}

view PlannedPlace(place: Pairing) {
  live name = session.band.name(place.pupil)
  live mended = mended_by(session.band, place)

  <li>
    <div>
      <span>"{@name} joins the sectional on the {place.phrase.name}"</span>
      <small>
        "mends {@mended.size}: {words.beats(@mended)}"
        if session.band.pan(place.pupil)?.is_sour() == true { " · sour pan" }
        " · {dollars(place.price())}"
      </small>
    </div>
    <button
      class="icon ghost small"
      aria-label="Cancel {@name}'s place"
      on.click={session.cancel_pairing(place.pupil)}
    >
      <Icon name={icons.x}/>
    </button>
  </li>
}

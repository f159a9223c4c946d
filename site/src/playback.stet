// What's being played now. The speaker is given each cue ahead of time, and the picture follows by
// the speaker's clock.
import ./rules/judges { Tally, tally }
import ./rules/plan { Plan }
import ./rules/programme { Cue, Programme }
import ./rules/tune { steps_in_beat, steps_in_phrase }
import ./session
import ./sound/speaker { Speaker, lead }

// The speaker's clock moves in small jumps, so there's no use in reading it more often than this.
const shortest_wait = 10ms

pub var playing: Programme? = none
pub var is_muted = false
pub var cue_number = 0
pub var step = 0

pub live cue: Cue? = @playing?.cues.get(@cue_number)

// The plan for the evening that's being heard, or else for tonight.
pub live plan: Plan = @playing?.plan(session.plan) else session.plan
pub live away: List<Int> = @plan.crew

live beats_gone = (@cue_number * steps_in_phrase + @step) / steps_in_beat
pub live is_at_panorama = @cue?.occasion == :panorama

// What the judges have counted so far, while they're listening.
pub live judges_tally: Tally? = if @is_at_panorama and @playing is some(programme) {
  tally(programme.tune, programme.heard_in(@beats_gone))
} else {
  none
}

// Sends the speaker a cue that has this many others before it.
fn send(next: Cue, cues_before: Int, steps_a_minute: Int) {
  step_seconds = 60.0 / F64(steps_a_minute)
  from = F64(cues_before * steps_in_phrase) * step_seconds
  Speaker.sound(next.pass.strokes, from, step_seconds, next.has_iron())
}

pub action play(programme: Programme, first_cue: Int = 0) {
  restart if running

  Speaker.restart()
  started = Clock.monotonic() + lead
  steps_a_minute = programme.tune.tempo * steps_in_beat
  cues = programme.cues[first_cue..]
  @playing = programme
  (@cue_number, @step) = (first_cue, 0)

  // Each cue is sent as the one before it begins.
  for number, next in cues {
    send(next, number, steps_a_minute)
    await follow_sound(started, steps_a_minute, first_cue, number)
  }

  await follow_sound(started, steps_a_minute, first_cue, cues.size)

  // A speaker that never woke would otherwise play all of this when it does.
  if Speaker.time_played() is none { Speaker.restart() }
  @playing = none
}

// Shows whichever step is sounding, until this many cues have been played. While there's no sound
// to follow, it goes by the page's clock.
fn follow_sound(started: MonotonicTime, steps_a_minute: Int, first_cue: Int, cues_played: Int) {
  loop {
    played = Speaker.time_played() else (Clock.monotonic() - started)
    steps_gone = max(played * steps_a_minute / 1m, 0)
    if steps_gone >= cues_played * steps_in_phrase { return }
    @cue_number = first_cue + steps_gone / steps_in_phrase
    @step = steps_gone % steps_in_phrase
    await sleep(max(1m * (steps_gone + 1) / steps_a_minute - played, shortest_wait))
  }
}

// A sample is only a courtesy, so it doesn't cut off anything but another solo.
pub fn sample(programme: Programme) {
  is_silent = programme.cues.all(next => next.pass.strokes.is_empty())
  if not is_silent and (@cue is none or @cue?.occasion is some(:solo(_))) { play(programme) }
}

pub fn stop() {
  if @playing is none { return }
  play.stop()
  Speaker.restart()
  @playing = none
}

// The music can't go on once one of its players has been sent to the gig, or parted from their pan.
task stop_when_players_or_pans_leave {
  run while @playing is some(programme)
    and (programme.has_in_yard(@away) or programme.has_lost_a_pan(session.band))

  stop()
}

// Where Skip goes, which is the next teacher's call, or else the next time that players play
// together. A sectional is one part.
pub live next_part: Int? = next_part_of(try @playing, @cue_number)

fn next_part_of(programme: Programme, from: Int) -> Int? {
  now = (try programme.cues.get(from)).occasion
  ahead = try programme.cues[from..].find_where(
    next => next.occasion != now
      and next.occasion is :call(:arranger | :player(_), _)
        | :before_mending(_)
        | :gig
        | :run_through
  )
  from + ahead
}

pub fn skip() {
  if @playing is some(programme) and @next_part is some(first_cue) {
    play(programme, first_cue: first_cue)
  }
}

pub fn toggle_mute() {
  @is_muted = not @is_muted
  Speaker.set_muted(@is_muted)
}

// The rules in a few lines, and the way to start again.
import icons { Icon }
import widgets/dialog
import ../playback
import ../rules/band { sour_cents }
import ../rules/memory { Memory, Slip }
import ../rules/people { arranger_name }
import ../rules/plan { place_price }
import ../session
import ../words { dollars }
import ./beads { Beads }
import ./desk

const example = Memory {
  beats: [:right, :right, :right, :wrong(Slip { shift: 1, by: 0, evening: 0 }), :right, :right],
  grip: :settling,
}

var is_open = false

action ask_to_start_over() {
  skip if running

  @is_open = false
  detail = "This band, its money and its past years will be gone for good."
  if await dialog.confirm(
    "Start a new band?",
    detail: detail,
    accept: "Start over",
    is_destructive: true,
  ) {
    playback.stop()
    session.start_over()
    desk.open(:lessons)
  }
}

pub view Help() {
  <button class="ghost" on.click={@is_open = true}>
    <Icon name={icons.circle_question_mark}/>"How to play"
  </button>
  if @is_open {
    <dialog.Dialog aria-label="How to play" class="help" on.close={@is_open = false}>
      <h2 tabindex="-1" autofocus>"How to play"</h2>
      <Rules/>
      <footer>
        <button class="ghost danger" on.click={ask_to_start_over()}>"Start a new band"</button>
        <button class="primary" on.click={@is_open = false}>"Back to the yard"</button>
      </footer>
    </dialog.Dialog>
  }
}

view Rules() {
  <p>
    "You captain a small steel band, with twelve evenings to learn a tune for Panorama. Nobody reads music, so every phrase travels by ear."
  </p>
  <p class="legend">
    <Beads memory={example}/>"Six of a phrase's eight beats learned, and the fourth is wrong."
  </p>
  <ul>
    <li>
      <b>"Teach. "</b>
      "{arranger_name} takes one pupil an evening, so her pupils must teach the rest. A sharper ear catches more beats, and a pupil who's taught alone catches two more."
    </li>
    <li>
      <b>"Listen. "</b>
      "Any new beat can be misheard, and a teacher passes on their mistakes with everything else. A lesson from someone who has it right mends one."
    </li>
    <li>
      <b>"Drill. "</b>
      "Each evening in the yard takes a player's phrases from shaky toward steady. Steady players keep time, but their mistakes are harder to mend."
    </li>
    <li>
      <b>"Hire. "</b>
      "The drillmaster holds one sectional an evening, on one phrase, for up to six players who are free. Press a phrase in his row, and then green cells. A place costs {dollars(place_price)} when you plan it, which comes back if you cancel. He mends each player's first three wrong beats, or only the first if their pan is sour (over {sour_cents} cents out), and nobody mishears him."
    </li>
    <li>
      <b>"Earn. "</b>
      "A gig pays well, but takes your best teachers for the evening and knocks their pans out of tune."
    </li>
    <li>
      <b>"Spend. "</b>
      "Every player needs a pan of their own, and the tune has parts for four kinds. You start with no guitar pan."
    </li>
    <li>
      <b>"Lend. "</b>
      "A pan's More menu lends it, for free, to a player who has none. They learn, teach and play on it for that evening while its owner watches, and then it goes back by itself. The judges don't count a loan."
    </li>
    <li>
      <b>"Win. "</b>
      "The judges mark the very notes that you hear. The prize funds next year, when there's a new tune and your players learn a little faster."
    </li>
  </ul>
}

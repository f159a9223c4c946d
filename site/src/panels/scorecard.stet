// The judges' marks, with what each one is for.
import ../rules/judges { Card }
import ../words { points }

pub view Scorecard(card: Card) {
  <dl class="scorecard">
    <Mark name="Arrangement" got={card.arrangement} most={judges.arrangement_marks}>
      "Every note of all four parts, played right by someone"
    </Mark>
    <Mark name="Power" got={card.power} most={judges.power_marks}>
      "More players on the right notes, up to twelve"
    </Mark>
    <Mark name="Rhythm" got={card.rhythm} most={judges.rhythm_marks}>
      "Notes on time, which comes from drill"
    </Mark>
    <Mark name="Tone" got={card.tone} most={judges.tone_marks}>
      "Notes in tune, which comes from the tuner"
    </Mark>
    <div class="penalty">
      <dt>"Wrong notes"<small>"Taken off for each player who strikes one"</small></dt>
      <dd>"{if card.penalty > 0 { "−" } else { "" }}{points(card.penalty)}"</dd>
    </div>
    <div class="total"><dt>"Total"</dt><dd>"{points(card.total())} / 100"</dd></div>
  </dl>
}

view Mark(name: Str, got: Int, most: Int, children: view()) {
  <div style.--filled="{100 * got / most}%" class="mark">
    <dt>{name}<small>children()</small></dt>
    <dd>"{points(got)} / {most / 10}"</dd>
  </div>
}

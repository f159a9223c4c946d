// Every mistake that's alive in the band, with where it began and who has it now.
import icons { Icon }
import ../playback
import ../rules/mistakes { Mistake }
import ../rules/programme
import ../scene/figure { Portrait, look_of }
import ../session
import ../words

pub view Mistakes() {
  if session.mistakes.is_empty() {
    <p class="lead">"Nobody has a wrong note. Any that creep in will be traced here."</p>
  } else {
    <p class="lead">
      "To mend a mistake, have someone who plays that beat right teach the phrase again, or pay for a sectional. Do it before it's passed on."
    </p>
    <ul>
      for position, mistake in session.mistakes key position { <Trace mistake={mistake}/> }
    </ul>
  }
}

view Trace(mistake: Mistake) {
  live slip = mistake.slip
  live title = "{mistake.phrase.label}, beat {mistake.beat + 1}: {words.shift(@slip.shift)}"

  <li>
    <div>
      <strong>{@title}</strong>
      <p>
        "{session.band.name(@slip.by)} misheard it on evening {@slip.evening + 1}. Now played by {words.names(session.band, mistake.carriers)}."
      </p>
    </div>
    <span class="carriers">
      for id in mistake.carriers {
        <Portrait look={look_of(session.band.players[id].person)}/>
      }
    </span>
    <button
      class="small"
      aria-label="Hear {@title}"
      on.click={playback.play(programme.comparison(session.band, session.tune, mistake))}
    >
      <Icon name={icons.play}/>
      "Hear it"
    </button>
  </li>
}

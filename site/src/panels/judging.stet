// What the judges would say today, and the band that there is to beat.
import ../session
import ./scorecard { Scorecard }

pub view Judging() {
  <p class="lead">"If the band went on stage now, this is how it would be marked."</p>
  <div class="columns">
    <Scorecard card={session.card}/>
    <div><Rumors/></div>
  </div>
}

// Rumor rounds each rival's score to the nearest five points.
view Rumors() {
  <h3>"Word on the hill"</h3>
  <ul class="list rumors">
    for rival in session.game.rivals() key rival.name {
      <li><div>{rival.name}</div>"about {(rival.score + 25) / 50 * 5}"</li>
    }
  </ul>
}

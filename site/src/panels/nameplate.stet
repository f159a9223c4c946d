// A musician's face, name and talents, at the head of a row.
import ../rules/people { arranger_name, drillmaster_name }
import ../rules/plan { place_price, places_in_sectional }
import ../rules/playing { Musician }
import ../scene/figure { Portrait, arrangers_look, drillmasters_look, look_of }
import ../session
import ../words

pub view Nameplate(musician: Musician) {
  <div class="nameplate">
    if musician is :player(id) {
      player = session.band.players.get(id) else return
      <Portrait look={look_of(player.person)}/>
      <div>
        <strong>{player.name()}</strong>
        if session.plan.crew.has(id) {
          <span class="tag away">"At the gig"</span>
        } else if player.pan is some(pan) {
          <span class="tag">{pan.voice.label}</span>
        } else if session.game.is_lending(id) {
          <span class="tag lacking">"Pan lent"</span>
        } else {
          <span class="tag lacking">"No pan"</span>
        }
        <small>{words.talents(player.person)}</small>
      </div>
    } else if musician == :drillmaster {
      <Portrait look={drillmasters_look}/>
      <div>
        <strong>{drillmaster_name}</strong>
        <span class="tag">"For hire"</span>
        <small>"{words.dollars(place_price)} each · takes {places_in_sectional}"</small>
      </div>
    } else {
      <Portrait look={arrangers_look}/>
      <div>
        <strong>{arranger_name}</strong>
        <span class="tag">"Arranger"</span>
        <small>"never slips · teaches 1"</small>
      </div>
    }
  </div>
}

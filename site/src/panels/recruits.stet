// The neighbors who'd like to join this year.
import ../rules/band { most_players }
import ../rules/people { Person }
import ../scene/figure { Portrait, look_of }
import ../session
import ../words { dollars }

pub view Recruits() {
  if session.band.players.size >= most_players {
    <p class="lead">"The yard is full, with {most_players} players."</p>
  } else if session.game.hopefuls.is_empty() {
    <p class="lead">"Everyone who asked has joined. More neighbors will come by next year."</p>
  } else {
    <p class="lead">
      "More players make more power. A recruit knows none of the tune, and needs a pan of their own."
    </p>
    <ul tabindex="-1">
      for person in session.game.hopefuls key person.name { <Hopeful person={person}/> }
    </ul>
  }
}

view Hopeful(person: Person) {
  <li class="panel">
    <Portrait look={look_of(person)}/>
    <h3>{person.label}</h3>
    <p class="muted">{person.trade}</p>
    <p>
      "Has a {person.ear.name} ear, catches {person.ear.attention} beats a lesson, and can teach {person.seats} at once."
    </p>
    <button
      disabled={not session.game.can_afford(:recruit(person))}
      on.click={session.make_deal(:recruit(person))}
    >
      "Recruit {person.label} for {dollars(person.fee)}"
    </button>
  </li>
}

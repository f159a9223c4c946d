// The picture at the top of the page.
import ../rules/band { Band }
import ../rules/playing { Musician, arrangers_pan }
import ../rules/plan { name_of }
import ../session
import ./figure { Figure, arrangers_look, look_of }
import ./hillside { Hillside }

const players_in_row = 6

data Spot { x: Int, y: Int }

// The founders stand in front, and recruits stand on a rack behind them, in the gaps.
fn spot_of(musician: Musician) -> Spot {
  :player(id) = musician else return Spot { x: 262, y: 304 }
  x = 378 + id % players_in_row * 108
  if id < players_in_row { Spot { x, y: 304 } } else { Spot { x: x + 54, y: 232 } }
}

pub view Scene() {
  <svg
    class="scene"
    viewBox="0 30 1200 300"
    preserveAspectRatio="xMidYMax slice"
    role="img"
    aria-label="The panyard"
  >
    <Hillside/>
    <Musicians band={session.band}/>
  </svg>
}

view Musicians(band: Band) {
  if band.players.size > players_in_row { <Rack/> }
  for id in band.ids().reversed() { <Standing band={band} musician={:player(id)}/> }
  <Standing band={band} musician={:arranger}/>
}

view Rack() {
  <path
    d="M 380 236 H 1026 M 390 236 v 44 M 595 236 v 44 M 811 236 v 44 M 1016 236 v 44"
    stroke="#6d6590"
    stroke-width="6"
  />
}

view Standing(band: Band, musician: Musician) {
  live spot = spot_of(musician)

  <g class="musician" transform="translate({@spot.x} {@spot.y})">
    if musician is :player(id) {
      <Figure look={look_of(band.players[id].person)} pan={band.pan(id)}/>
    } else {
      <Figure look={arrangers_look} pan={arrangers_pan}/>
    }
    <text y={if @spot.y < 300 { -132 } else { 19 }}>
      {name_of(band, musician)}
    </text>
  </g>
}

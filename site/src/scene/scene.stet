// The picture at the top of the page. It shows whatever is being played, or else tonight's plan.
import ../playback
import ../rules/judges { is_right }
import ../rules/plan { Pairing, name_of }
import ../rules/playing { Musician, Stroke, arrangers_pan, drillmasters_pan, musicians }
import ../rules/programme { Cue }
import ../rules/tune { Note }
import ../session
import ./figure { Figure, Hand, arrangers_look, drillmasters_look, look_of }
import ./hillside { Hillside, Lighting }
import ./marquee { Marquee }
import ./savannah { Savannah }
import ./spots { Spot, players_in_row, spot_of }
import ./tags { Tags }

const steps_in_flight = 10

table Backdrop | label: Str {
  yard         | "The panyard"
  gig          | "The gig"
  savannah     | "The stage at Panorama"
}

live band = playback.playing?.band else session.band

live backdrop: Backdrop = match playback.cue {
  some(cue) if cue.is_at_gig(playback.away) => :gig
  some(cue) if cue.occasion == :panorama => :savannah
  some(_) => :yard
  none => if session.game.is_judged() { :savannah } else { :yard }
}

live is_at_gig = @backdrop == :gig
live crew_on_stage: List<Int> = if @is_at_gig { playback.away } else { [] }
live has_drillmaster = @backdrop == :yard and playback.plan.has_sectional()
live strokes: List<Stroke> = playback.cue?.pass.strokes else []

live pairings: List<Pairing> = if playback.cue is some(cue) {
  cue.pairings()
} else {
  session.plan.pairings
}

fn is_present(musician: Musician) -> Bool {
  (musician is :player(id) and playback.away.has(id)) == @is_at_gig
}

pub view Scene() {
  <svg
    class="scene"
    viewBox="0 30 1200 300"
    preserveAspectRatio="xMidYMax slice"
    role="img"
    aria-label={@backdrop.label}
  >
    <Lighting/>
    match @backdrop {
      :yard => <Hillside/>
      :gig => <Marquee/>
      :savannah => <Savannah is_cheering={playback.is_at_panorama}/>
    }
    if @band.players.size > players_in_row and not @is_at_gig { <Rack/> }

    // The back row is drawn first.
    if @has_drillmaster {
      <path class="rack" d="M 276 232 H 364 M 286 232 v 48 M 354 232 v 48"/>
      <Standing musician={:drillmaster}/>
    }
    for musician in musicians(@band).reversed() key name_of(@band, musician) {
      if is_present(musician) { <Standing musician={musician}/> }
    }

    // Arcs would run through the names and faces of a back row.
    if @band.players.size <= players_in_row and not @has_drillmaster {
      for pairing in @pairings key pairing.pupil {
        <Arc from={spot_of(pairing.teacher)} to={spot_of(:player(pairing.pupil))}/>
      }
    }
    <Tags band={@band} plan={playback.plan} pairings={@pairings}/>
    if playback.playing is some(playing) and playback.cue is some(cue) {
      <FlyingNotes key={playback.cue_number} cue={cue} written={cue.written(playing.tune)}/>
    }
  </svg>
}

view Rack() {
  <path
    class="rack"
    d="M 380 232 H 1026 M 390 232 v 48 M 595 232 v 48 M 811 232 v 48 M 1016 232 v 48"
  />
}

view Standing(musician: Musician) {
  live spot = spot_of(musician, crew_on_stage: @crew_on_stage)
  live own_steps =
    Set.of(@strokes.filter(stroke => stroke.by == musician).map(stroke => stroke.note.step)).keys()
  live hand: Hand? =
    @own_steps.find(playback.step).map(count => if count % 2 == 0 { Hand.left } else { Hand.right })

  <g
    class="musician"
    class.playing={not @own_steps.is_empty()}
    transform="translate({@spot.x} {@spot.y})"
  >
    <ellipse class="spotlight" cy="-62" rx="78" ry="96" fill="url(#lamplight)"/>
    if musician is :player(id) {
      <Figure look={look_of(@band.players[id].person)} pan={@band.pan(id)} striking={@hand}/>
    } else if musician == :drillmaster {
      <Figure look={drillmasters_look} pan={drillmasters_pan} striking={@hand}/>
    } else {
      <Figure
        look={arrangers_look}
        pan={if @backdrop == :savannah { none } else { arrangers_pan }}
        striking={@hand}
      />
    }
    <text y={if @spot.is_on_rack() { -134 } else { 19 }}>
      {name_of(@band, musician)}
    </text>
  </g>
}

// An arc runs from a teacher's head to their pupil's.
view Arc(from: Spot, to: Spot) {
  live top = min(from.y, to.y) - 150 - (to.x - from.x).abs() / 7

  <path
    class="arc"
    d="M {from.x} {from.y - 132} Q {(from.x + to.x) / 2} {@top} {to.x} {to.y - 132}"
  />
  <circle class="arc-end" cx={to.x} cy={to.y - 132} r="4"/>
}

// A teacher's notes fly to their pupils' ears, and all other notes float away.
view FlyingNotes(cue: Cue, written: List<Note>) {
  for number, stroke in cue.pass.strokes
      if 0 <= playback.step - stroke.note.step < steps_in_flight
      key number {
    from = spot_of(stroke.by, crew_on_stage: @crew_on_stage)
    is_wrong = not is_right(stroke, written)
    if cue.occasion is :call(_, pupils) {
      for pupil in pupils {
        <FlyingNote from={from} to={spot_of(:player(pupil))} is_wrong={is_wrong}/>
      }
    } else {
      above = Spot {
        x: from.x + (stroke.note.pitch * 29 % 13 - 6) * 7,
        y: from.y - if from.is_on_rack() { 45 } else { 75 },
      }
      <FlyingNote from={from} to={above} is_wrong={is_wrong}/>
    }
  }
}

view FlyingNote(from: Spot, to: Spot, is_wrong: Bool) {
  <g transform="translate({from.x} {from.y - 62})">
    <g class="across" style.--across="{to.x - from.x}px">
      <path
        class="note"
        class.wrong={is_wrong}
        style.--lift="{(to.x - from.x).abs() / 5}px"
        style.--up="{to.y - from.y - 46}px"
        d="M 4 -16 q 9 3 7 11 q -1 -5 -5 -5 V 2 a 6 4.6 -20 1 1 -2 -3.4 Z"
      />
    </g>
  </g>
}

// Who knows how much of each phrase. Lessons and places are planned by pressing its cells.
import fields
import extra/data_table
import ../picking { Pick }
import ../rules/band { Band }
import ../rules/evening { hoped_for, shown_by }
import ../rules/memory { Memory }
import ../rules/people { arranger_name }
import ../rules/plan { Pairing, name_of, place_price, seats }
import ../rules/playing { Musician }
import ../rules/tune { Phrase }
import ../session
import ../words
import ./beads { Beads }
import ./nameplate { Nameplate }

data Row { name: Text, musician: Musician }

Row is fields.Fields

fn rows_of(band: Band) -> List<Row> {
  everyone = [Musician.arranger, :drillmaster] + band.ids().map(id => Musician.player(id))
  everyone.map(musician => Row { name: name_of(band, musician), musician })
}

live columns = [data_table.column("name", "Player", sortable: false)] + session.tune.phrases.map(
  phrase => data_table.column(phrase.name, phrase.label, has_data: false)
)

pub view Board() {
  live table = data_table.table(rows_of(session.band), row => row.name, @columns)

  <Prompt/>
  <data_table.Table
    table={@table}
    label="Who knows what"
    cards={false}
    class="compact pin-first board"
    class.crowded={session.tune.phrases.size > 5}
  >
    view cell(row, field) {
      if Phrase.from_name(field) is some(phrase) {
        <Cell musician={row.musician} phrase={phrase}/>
      } else {
        <Nameplate musician={row.musician}/>
      }
    }
  </data_table.Table>
}

view Prompt() {
  <div class="prompt">
    <p role="status">
      match picking.stage {
        :refused(reason) | :filling_sectional(_, some(reason)) => "{reason}"
        :filling_sectional(
          phrase, none,
        ) => "Who mends the {phrase.name}, for {words.dollars(place_price)} each? Press a green cell."
        :choosing_pupil(
          pick
        ) => "Who learns the {pick.phrase.name} from {name_of(session.band, pick.teacher)}? Press a green cell."
        :idle => if not session.game.has_evenings_left() {
          "Press any phrase to hear how that player has it."
        } else if session.band.players.any(player => player.can_perform()) {
          "Press a phrase that someone knows, to hear it and to have them teach it."
        } else {
          "Only {arranger_name} knows the tune. Press a phrase in her row, and then choose her pupil."
        }
      }
    </p>
    if picking.picked is not none {
      <button class="small" on.click={picking.clear()}>"Done"</button>
    }
  </div>
}

// What a cell shows, and so what a press on it does.
type Role = planned(Pairing) | offered(Pairing) | known

fn role_of(musician: Musician, phrase: Phrase) -> Role {
  :player(id) = musician else return :known
  if session.plan.pairing_for(id) is some(pairing) and pairing.phrase == phrase {
    return :planned(pairing)
  }

  if picking.offer(id, phrase) is some(pairing) { :offered(pairing) } else { :known }
}

// It's one button whatever its role, so that it keeps the focus when it's pressed.
view Cell(musician: Musician, phrase: Phrase) {
  live role = role_of(musician, phrase)
  live had = shown_by(session.band, musician, phrase)
  live pupils = session.plan.pairings_with(musician).count(pairing => pairing.phrase == phrase)
  live hoped: Memory = match @role {
    :planned(pairing) | :offered(pairing) => hoped_for(session.band, session.plan, pairing)
    :known => @had
  }

  live note = match @role {
    :planned(pairing) if pairing.is_place() => "sectional ✕"
    :planned(pairing) => "from {name_of(session.band, pairing.teacher)} ✕"
    :offered(_) => words.change(@had, @hoped, is_brief: true)
    :known if @pupils > 0 and musician == :drillmaster =>
      "{@pupils} of {seats(session.band, musician)} places"
    :known if @pupils > 0 => "teaching {@pupils} of {seats(session.band, musician)}"
    :known => if @had.is_started() { @had.grip.name } else { "" }
  }

  fn press() {
    match @role {
      :planned(pairing) => session.cancel_pairing(pairing.pupil)
      :offered(pairing) => picking.accept(pairing)
      :known => picking.pick(Pick { teacher: musician, phrase })
    }
  }

  <button
    class="plain cell"
    class.planned={@role is :planned(_)}
    class.offered={@role is :offered(_)}
    class.ready={
      session.game.has_evenings_left()
        and session.plan.teacher_objection(session.band, musician, phrase) is none
    }
    class.teaching={@pupils > 0}
    aria-label="{name_of(session.band, musician)}, {phrase.name}"
    aria-description="{words.knowledge(@had)}. {@note}"
    aria-pressed={picking.picked == Pick { teacher: musician, phrase }}
    on.click={if event.click_count < 2 { press() }}
  >
    <Beads memory={@hoped} had={@had}/>
    <span class="note"><small><span>{@note}</span></small></span>
  </button>
}

// The judges' marks: a forecast during the season, and the real thing at Panorama.
import fields
import extra/data_table
import ../playback
import ../rules/judges { mark }
import ../rules/panorama { Verdict, band_name, standings }
import ../session
import ../words { dollars, ordinal, points }
import ./scorecard { Scorecard }

pub view Judging() {
  if playback.judges_tally is some(tally) {
    <p class="lead">"Each note is marked as you hear it."</p>
    <Scorecard card={mark(tally)}/>
  } else if session.game.verdict() is some(verdict) {
    <p class="lead">"The results of Panorama, year {session.game.year}."</p>
    <div class="columns">
      <Scorecard card={verdict.card}/>
      <Standings verdict={verdict}/>
    </div>
  } else {
    <p class="lead">"If the band went on stage now, this is how it would be marked."</p>
    <div class="columns">
      <Scorecard card={session.card}/>
      <div><Rumors/></div>
    </div>
  }
  if session.game.year > 1 { <PastYears/> }
}

// Rumor rounds each rival's score to the nearest five points.
view Rumors() {
  <h3>"Word on the hill"</h3>
  <ul class="list rumors">
    for rival in session.game.rivals() key rival.name {
      <li><div>{rival.name}</div>"about {(rival.score + 25) / 50 * 5}"</li>
    }
  </ul>
}

data StandingRow { placing: Text, name: Text, score: Text, prize: Text }

StandingRow is fields.Fields

const standing_columns = [
  data_table.column("placing", "Place", sortable: false),
  data_table.column("name", "Band", sortable: false),
  data_table.column("score", "Score", sortable: false, numeric: true),
  data_table.column("prize", "Prize", sortable: false, numeric: true),
]

view Standings(verdict: Verdict) {
  live rows = standings(verdict.card.total(), session.game.rivals()).map(row => StandingRow {
    placing: ordinal(row.placing),
    name: row.name,
    score: points(row.score),
    prize: dollars(row.prize),
  })

  live table = data_table.table(@rows, row => row.name, standing_columns)

  <data_table.Table table={@table} label="Standings" cards={false} class="standings">
    view cell(row, field) {
      <span class.ours={row.name == band_name}>{@table.cell_text(row, field)}</span>
    }
  </data_table.Table>
}

view PastYears() {
  <h3 class="past">"Past years"</h3>
  <ol class="list years">
    for before, verdict in session.game.verdicts[..session.game.year - 1] key before {
      <li>
        <div>
          "Year {before + 1}: “{verdict.title}”"
          <small>{verdict.players.with_noun("player", "players")}</small>
        </div>
        "{ordinal(verdict.placing)}, with {points(verdict.card.total())}"
      </li>
    }
  </ol>
}

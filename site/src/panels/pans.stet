// Each player's own pan, what can be bought for it, and whom it's lent to.
import fields
import icons { Icon }
import extra/data_table
import widgets/menus
import ../rules/band { Pan, worst_drift }
import ../rules/judges { furthest_in_tune_cents }
import ../rules/loans { Loan }
import ../rules/shop { Deal, chrome_price, pan_price, tuning_price }
import ../rules/tune { Voice }
import ../scene/figure { PanPicture }
import ../session
import ../words { dollars }
import ./nameplate { Nameplate }

data Row { name: Text, id: Int }

Row is fields.Fields

const columns = [
  data_table.column("name", "Player", sortable: false),
  data_table.column("pan", "Pan", cell_class: "wide-only", has_data: false),
  data_table.column("tuning", "Tuning", has_data: false),
  data_table.column("deals", "Spend", has_data: false),
]

fn tuning_word(pan: Pan) -> Text {
  if pan.drift <= furthest_in_tune_cents {
    "sweet"
  } else if pan.is_sour() {
    "sour"
  } else {
    "drifting"
  }
}

fn players_on(voice: Voice) -> Int {
  session.band.players.count(player => player.pan?.voice == voice)
}

fn loan_of(id: Int) -> Loan? { session.game.loans.first_where(loan => loan.involves(id)) }

pub view Pans() {
  live rows = session.band.ids().map(id => Row { name: session.band.name(id), id })
  live table = data_table.table(@rows, row => row.name, columns)

  <p class="lead">
    "Pans drift as they're played. A sour one is easier to mishear, and the judges mark down notes that are over {furthest_in_tune_cents} cents out."
  </p>
  <data_table.Table table={@table} label="Pans" class="compact">
    view cell(row, field) {
      match (field, session.owners.pan(row.id)) {
        ("name", _) => <Nameplate musician={:player(row.id)}/>
        ("pan", some(pan)) => <span class="pan">
          <PanPicture pan={pan}/>{if pan.is_chromed { "chromed" } else { "painted" }}
        </span>
        ("tuning", some(pan)) => {
          <Tuning pan={pan}/>
          if loan_of(row.id) is some(loan) { <Lent loan={loan}/> }
        }
        ("tuning", none) => if loan_of(row.id) is some(loan) { <Borrowed loan={loan}/> }
        ("deals", some(pan)) => <Upkeep id={row.id} name={row.name} pan={pan}/>
        ("deals", none) => <NewPan id={row.id} name={row.name}/>
        ("pan", none) => if loan_of(row.id) is none {
          <span class="muted">"Can't learn or play without one"</span>
        }
        else => {}
      }
    }
  </data_table.Table>
  <TuneAll/>
}

view TuneAll() {
  live drifted =
    session.band.ids().filter(id => (session.owners.pan(id)?.drift else 0) > furthest_in_tune_cents)
  live price = @drifted.size * tuning_price

  if @drifted.size > 1 and not session.game.is_judged() {
    <button
      class="tune-all"
      disabled={@price > session.game.cash}
      on.click={session.make_deals(@drifted.map(id => Deal.tune_pan(id)))}
    >
      "Tune the {@drifted.size} that need it for {dollars(@price)}"
    </button>
  }
}

view Tuning(pan: Pan) {
  <span class="tuning" data-state={tuning_word(pan)}>
    <span class="gauge"><i style.width="{100 - 95 * pan.drift / worst_drift}%"></i></span>
    "{tuning_word(pan)}, {pan.drift.with_noun("cent", "cents")} out"
  </span>
}

view Lent(loan: Loan) {
  fn take_back() {
    session.take_back(loan.owner)
    Window.focus("more-{loan.owner}")
  }

  <span class="loan">
    <span>"lent to {session.band.name(loan.borrower)}"</span>
    <button class="small" on.click={take_back()}>"Take it back"</button>
  </span>
}

view Borrowed(loan: Loan) {
  <span class="loan"><span>"has {session.band.name(loan.owner)}'s pan tonight"</span></span>
}

view NewPan(id: Int, name: Text) {
  <menus.Menu class="small" aria-label="Buy {name} a pan">
    view label() { "Buy a pan" <Icon name={icons.chevron_down}/> }
    for voice in Voice.all {
      <DealItem deal={:buy_pan(id, voice)} title="{voice.label} for {dollars(pan_price(voice))}">
        "{voice.role} · you have {players_on(voice)}"
      </DealItem>
    }
  </menus.Menu>
}

view Upkeep(id: Int, name: Text, pan: Pan) {
  <div class="upkeep">
    <button
      class="small"
      aria-label="Tune {name}'s pan"
      disabled={not session.game.can_afford(:tune_pan(id))}
      on.click={session.make_deal(:tune_pan(id))}
    >
      "Tune {dollars(tuning_price)}"
    </button>
    <menus.Menu
      id="more-{id}"
      class="small ghost"
      aria-label="More for {name}'s pan"
      disabled={session.game.is_judged()}
    >
      view label() { "More" <Icon name={icons.chevron_down}/> }
      <DealItem deal={:chrome_pan(id)} title="Chrome it for {dollars(chrome_price)}">
        "It will drift half as fast"
      </DealItem>
      <DealItem deal={:sell_pan(id)} title="Sell it for {dollars(shop.resale_price(pan.voice))}">
        if session.game.is_lending(id) { "Not while it's lent" } else { "{name} will have no pan" }
      </DealItem>
      for borrower in session.band.ids() if session.game.can_lend(Loan { owner: id, borrower }) {
        <menus.MenuItem on.click={session.lend(Loan { owner: id, borrower })}>
          "Lend it to {session.band.name(borrower)} for tonight"
        </menus.MenuItem>
      }
      for other in session.band.ids() if other != id and session.game.can_swap(id, other) {
        <menus.MenuItem on.click={session.swap_pans(id, other)}>
          "{if session.owners.has_pan(other) { "Swap with" } else { "Hand it to" }} {session.band.name(other)}"
        </menus.MenuItem>
      }
    </menus.Menu>
  </div>
}

view DealItem(deal: Deal, title: Text, children: view()) {
  <menus.MenuItem
    aria-label={title}
    disabled={not session.game.can_afford(deal)}
    on.click={session.make_deal(deal)}
  >
    <span class="deal">{title}<small>children()</small></span>
  </menus.MenuItem>
}

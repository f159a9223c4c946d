import widgets/dialog
import ./panels/desk { Desk }
import ./panels/diary { Diary }
import ./panels/finals { Finals }
import ./panels/help { Help }
import ./panels/tonight { Tonight }
import ./panels/transport { Transport }
import ./picking
import ./playback
import ./rules/panorama { band_name }
import ./scene/scene { Scene }
import ./session
import ./sound/speaker { Speaker, WebAudio }
import ./words { dollars, points }

with Speaker = WebAudio {}

// A band is never thrown away without asking.
claim before session.start_over() { dialog.confirm returned true }

// Nothing else can replace the save, or change it without checking that this tab is up to date.
claim never uses Storage.set except [session.start_over, session.make_move]

view Page() {
  <div class="page dark" on.keydown.escape={picking.clear()}>
    <Masthead/>
    <main>
      if session.is_save_unreadable {
        <p class="alert warning" role="alert">
          "The saved band couldn't be read, so this is a new one."
        </p>
      }
      <div class="stage" id="stage">
        <Scene/>
        if session.game.year == 1
            and session.game.diary.is_empty()
            and session.plan.pairings.is_empty()
            and not session.band.has_recruits() {
          <p class="premise">
            "Six players, twelve evenings, and a tune that has to travel by ear."
          </p>
        }
        <Transport/>
      </div>
      <div class="desk">
        <Desk/>
        <aside>
          <section class="panel">
            if session.game.has_evenings_left() { <Tonight/> } else { <Finals/> }
          </section>
          <section class="panel" aria-label="Diary">
            <Diary key="{session.game.seed} {session.game.year} {session.game.diary.size}"/>
          </section>
        </aside>
      </div>
    </main>
    <dialog.ConfirmDialog/>
  </div>
}

view Masthead() {
  <header class="masthead">
    <hgroup>
      <h1>"The Panyard Year"</h1>
      <p>"{band_name} · Year {session.game.year} · “{session.tune.title}”"</p>
    </hgroup>
    if not playback.is_at_panorama {
      <p class="figure forecast">
        <small>
          if session.game.is_judged() { "Judges gave" } else { "Judges would give" }
        </small>
        <strong>{points(session.card.total())}</strong>
      </p>
    }
    <p class="figure cash">
      <small>"In the tin"</small><strong>{dollars(session.game.cash)}</strong>
    </p>
    <Help/>
  </header>
}

import ./panels/desk { Desk }
import ./panels/diary { Diary }
import ./panels/finals { Finals }
import ./panels/tonight { Tonight }
import ./panels/transport { Transport }
import ./picking
import ./playback
import ./rules/panorama { band_name }
import ./scene/scene { Scene }
import ./session
import ./sound/speaker { Speaker, WebAudio }
import ./words { dollars, points }

with Speaker = WebAudio {}

view Page() {
  <div class="page dark" on.keydown.escape={picking.clear()}>
    <Masthead/>
    <main>
      <div class="stage"><Scene/><Transport/></div>
      <div class="desk">
        <Desk/>
        <aside>
          <section class="panel">
            if session.game.has_evenings_left() { <Tonight/> } else { <Finals/> }
          </section>
          <section class="panel" aria-label="Diary">
            <Diary key="{session.game.seed} {session.game.year} {session.game.diary.size}"/>
          </section>
        </aside>
      </div>
    </main>
  </div>
}

view Masthead() {
  <header class="masthead">
    <hgroup>
      <h1>"The Panyard Year"</h1>
      <p>"{band_name} · Year {session.game.year} · “{session.tune.title}”"</p>
    </hgroup>
    if not playback.is_at_panorama {
      <p class="figure forecast">
        <small>
          if session.game.is_judged() { "Judges gave" } else { "Judges would give" }
        </small>
        <strong>{points(session.card.total())}</strong>
      </p>
    }
    <p class="figure cash">
      <small>"In the tin"</small><strong>{dollars(session.game.cash)}</strong>
    </p>
  </header>
}

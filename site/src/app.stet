import ./panels/transport { Transport }
import ./rules/panorama { band_name }
import ./scene/scene { Scene }
import ./session
import ./sound/speaker { Speaker, WebAudio }
import ./words { dollars }

with Speaker = WebAudio {}

view Page() {
  <div class="page dark">
    <Masthead/>
    <main>
      <div class="stage"><Scene/><Transport/></div>
    </main>
  </div>
}

view Masthead() {
  <header class="masthead">
    <hgroup>
      <h1>"The Panyard Year"</h1>
      <p>"{band_name} · Year {session.game.year} · “{session.tune.title}”"</p>
    </hgroup>
    <p class="cash"><small>"In the tin"</small><strong>{dollars(session.game.cash)}</strong></p>
  </header>
}

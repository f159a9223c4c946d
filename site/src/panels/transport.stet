// The strip under the picture, which says what's being played.
import icons { Icon }
import ../playback
import ../rules/people { arranger_name }
import ../rules/programme
import ../session

fn hear_tune() {
  playback.play(programme.solo(session.band, session.tune, :arranger, session.tune.phrases))
}

pub view Transport() {
  <div class="transport" tabindex="-1">
    if playback.playing is some(playing) and playback.cue is some(cue) {
      <button class="icon" aria-label="Stop" on.click={playback.stop()}>
        <Icon name={icons.square}/>
      </button>
      <p class="caption">{cue.caption(playing.band)}</p>
    } else {
      <button on.click={hear_tune()}>
        <Icon name={icons.play}/>"Hear {arranger_name} play the tune"
      </button>
    }
    <button
      class="icon ghost end"
      aria-label="Mute"
      aria-pressed={playback.is_muted}
      on.click={playback.toggle_mute()}
    >
      <Icon name={if playback.is_muted { icons.volume_x } else { icons.volume_2 }}/>
    </button>
  </div>
}

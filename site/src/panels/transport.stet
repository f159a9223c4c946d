// The strip under the picture, which says what's being played.
import icons { Icon }
import ../playback
import ../rules/programme
import ../session
import ../words
import ./roll { Roll }

fn hear_tune() {
  playback.play(programme.solo(session.band, session.tune, :arranger, session.tune.phrases))
}

pub view Transport() {
  live run_through = programme.run_through(session.band, session.tune, session.plan)

  <div class="transport" tabindex="-1">
    if playback.playing is some(playing) and playback.cue is some(cue) {
      <button class="icon" aria-label="Stop" on.click={playback.stop()}>
        <Icon name={icons.square}/>
      </button>
      <button
        class="icon"
        aria-label="Skip ahead"
        disabled={playback.next_part is none}
        on.click={playback.skip()}
      >
        <Icon name={icons.skip_forward}/>
      </button>
      <p class="caption">{words.caption(cue, playing.band, playback.away)}</p>
      <Roll cue={cue} written={cue.written(playing.tune)}/>
    } else {
      <button on.click={hear_tune()}>
        <Icon name={icons.play}/>"Hear the tune"
      </button>
      if not @run_through.cues.is_empty() {
        <button on.click={playback.play(@run_through)}>
          <Icon name={icons.play}/>
          "Hear the band"
        </button>
      }
    }
    <button
      class="icon ghost end"
      aria-label="Mute"
      aria-pressed={playback.is_muted}
      on.click={playback.toggle_mute()}
    >
      <Icon name={if playback.is_muted { icons.volume_x } else { icons.volume_2 }}/>
    </button>
  </div>
}

// A memory of a phrase, drawn as one bead for each beat.
import ../rules/memory { Beat, Memory }
import ../rules/tune { beats_in_phrase }

const beats_in_bar = 4

table bead_class(beat: Beat?) -> Literal {
  none            => "blank"
  some(:right)    => "right"
  some(:wrong(_)) => "wrong"
}

// If `had` is given, the beats that differ from it are drawn hollow, as something still to come.
pub view Beads(memory: Memory, had: Memory? = none) {
  <span class="beads {memory.grip.name}" aria-hidden="true">
    for first in 0..beats_in_phrase by beats_in_bar {
      <span class="bar">
        for at in first..first + beats_in_bar {
          beat = memory.beats.get(at)
          <i
            class={bead_class(beat)}
            class.coming={had is some(before) and before.beats.get(at) != beat}
          ></i>
        }
      </span>
    }
  </span>
}

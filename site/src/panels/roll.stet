// The phrase that's being played, with time running across and pitch running up. The written notes
// are faint, and each stroke appears on top of them as it sounds.
import ../playback
import ../rules/judges { is_right }
import ../rules/programme { Cue }
import ../rules/tune { Note, Pitch, steps_in_phrase }

const step_width = 16
const height = 48

pub view Roll(cue: Cue, written: List<Note>) {
  live lowest = (written.map(note => note.pitch).min() else 0) - 2
  live highest = (written.map(note => note.pitch).max() else 0) + 2

  fn y_of(pitch: Pitch) -> Int { 4 + (height - 8) * (@highest - pitch) / (@highest - @lowest) }

  <svg viewBox="0 0 {steps_in_phrase * step_width} {height}" class="roll" aria-hidden="true">
    <rect
      class="playhead"
      x={playback.step * step_width}
      width={step_width}
      height={height}
      rx="3"
    />
    for number, note in written key number {
      <path class="written" d="M {note.step * step_width + 4} {y_of(note.pitch)} h 8"/>
    }
    for number, stroke in cue.pass.strokes if stroke.note.step <= playback.step key number {
      <path
        class={if is_right(stroke, written) { "right" } else { "wrong" }}
        d="M {stroke.note.step * step_width + 4 + stroke.late_ms / 10} {y_of(stroke.note.pitch)} h 8"
      />
    }
  </svg>
}

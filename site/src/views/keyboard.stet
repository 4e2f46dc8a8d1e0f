// A piano's keyboard, with a dot at the exact pitch of each of the horn's notes.
import ../rules/pitch { Pitch }
import ../state/breath
import ../state/player

// It goes from C1 to B6, and gives every semitone the same width.
const lowest_key = 24
const key_count = 72
const semitone = 5
const width = key_count * semitone
const black_keys = [1, 3, 6, 8, 10]

fn x_of(pitch: Pitch) -> F64 {
  (F64(pitch.key - lowest_key) + 0.5 + F64(pitch.cents) / 100.0) * F64(semitone)
}

pub view Keyboard() {
  <svg
    class="keyboard"
    viewBox="0 0 {width} 54"
    role="img"
    aria-label="The same notes on a piano, from C1 to B6"
  >
    <Keys/>
    for i, column in breath.columns key i {
      is_current = column.valves == player.fingering.valves
      for j, pitch in column.pitches key j {
        <circle
          class={if is_current { "ready" } else { "other" }}
          cx={x_of(pitch).round_to(1)}
          cy={if is_current { 14 } else { 5 }}
          r={if is_current { 3.2 } else { 2.0 }}
        />
      }
    }
    if breath.pitch is some(pitch) {
      <rect class="needle" x={(x_of(pitch) - 2.0).round_to(1)} y="8" width="4" height="36" rx="2"/>
    }
  </svg>
}

view Keys() {
  <rect class="ivory" y="21" width={width} height="22" rx="2"/>
  for octave in 0..key_count / 12 {
    left = octave * 12 * semitone
    for i in 0..7 {
      <path class="crack" d="M{F64(left) + F64(i * 12 * semitone) / 7.0} 21v22"/>
    }
    for black in black_keys {
      <rect class="ebony" x={left + black * semitone} y="21" width={semitone} height="13"/>
    }
    <text x={left} y="53">"C{octave + 1}"</text>
  }
}

// The chart of the horn's notes, which is also a pad to play them on.
import ../rules/chart { Column }
import ../rules/pitch { Pitch }
import ../rules/resonance { partial_count }
import ../state/breath
import ../state/keys
import ../state/lesson
import ../state/pasture
import ../state/player

// The pointer that's blowing, and the column that it's over.
var held: (Int, Int)? = none

fn press(event: PointerEvent) {
  if event.button != 0 { return }

  // A new finger takes over, so that two can take turns.
  blow_at(event, none)
}

fn move(event: PointerEvent) {
  (pointer, column) = @held else return
  if pointer == event.id and breath.is_blowing(:chart) { blow_at(event, column) }
}

fn blow_at(event: PointerEvent, last_column: Int?) {
  count = breath.columns.size
  column = (event.x / event.width * F64(count)).to_int_clamped(0, count - 1)
  row = (event.y / event.height * F64(partial_count)).to_int_clamped(0, partial_count - 1)

  // The valves are only set on the way into a column, so they can still be worked meanwhile.
  if last_column != column { player.set_valves(breath.columns[column].valves) }
  @held = (event.id, column)
  player.blow(:chart, partial_count - row)
}

fn release(event: PointerEvent) {
  if @held?.0 != event.id { return }
  @held = none
  breath.rest(:chart)
}

pub view Chart() {
  <div
    class="chart"
    class.is-crowded={breath.columns.size > 2}
    class.has-tune={lesson.tune is not none}
  >
    <div class="heads" aria-hidden="true">
      for i, column in breath.columns key i { <Head column={column}/> }
    </div>
    <div class="strength" aria-hidden="true"><span>"gently"</span><span>"blow harder →"</span></div>
    <div class="keys" aria-hidden="true">
      for i in reverse 0..partial_count { <kbd>{keys.note_letters[i]}</kbd> }
    </div>
    <div
      class="pad"
      role="group"
      aria-label="Notes"
      on.pointerdown={press(event)}
      on.pointermove={move(event)}
      on.pointerup={release(event)}
      on.pointercancel={release(event)}
      on.contextmenu.prevent={}
    >
      for i, column in breath.columns key i { <Notes column={column}/> }
    </div>
  </div>
}

view Head(column: Column) {
  <div class="head" class.current={column.valves == player.fingering.valves}>
    if column.numbers().is_empty() { "open" }
    for number in column.numbers() { <b class="valve-{number}">"{number}"</b> }
  </div>
}

view Notes(column: Column) {
  live is_current = column.valves == player.fingering.valves
  live has_next = lesson.next_way?.fingering.valves == column.valves
  live label = if column.numbers().is_empty() {
    "Open"
  } else {
    "Valve " + column.numbers().map(number => "{number}").join(" and ")
  }

  <ol class="column" class.current={@is_current} aria-label={@label}>
    for i, pitch in column.pitches key i {
      <Note
        pitch={pitch}
        is_sounding={@is_current and breath.partial == i + 1}
        is_next={@has_next and lesson.next_way?.partial == i + 1}
      />
    }
  </ol>
}

view Note(pitch: Pitch, is_sounding: Bool, is_next: Bool) {
  <li class="note" class.sounding={is_sounding} aria-current={if is_next { "step" } else { none }}>
    if pasture.waiting_for(pitch) is some(cow) {
      <b class="note-name calls cow-{cow.name}">{pitch.name()}</b>
    } else {
      <b class="note-name">{pitch.name()}</b>
    }
    <small class="cents">"{if pitch.cents < 0 { "−" } else { "+" }}{pitch.cents.abs()}¢"</small>
    <small class="hertz">"{pitch.hertz.to_fixed(0)} Hz"</small>
  </li>
}

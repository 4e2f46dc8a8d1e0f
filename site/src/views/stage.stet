// The picture, with the horn in front of the pasture.
import ../rules/horn { most_valves }
import ../rules/layout { Part, picture_height, picture_width }
import ../rules/resonance { partial_count }
import ../state/breath
import ../state/hand
import ../state/player
import ../state/workshop
import ./cattle { Cattle, Tally }
import ./instrument { Instrument }
import ./scenery { Scenery }
import ./tubing

// The old horn fades while the start of a new one is drawn.
live is_starting_over = workshop.sketch?.purpose == :new_horn and workshop.sketched is none

pub view Stage() {
  <div class="stage">
    <Scenery/>
    <Cattle/>
    <svg
      class="easel"
      class.is-over-handle={hand.part is :mouthpiece | :valve(_) | :slide | :bell}
      viewBox="0 0 {picture_width} {picture_height}"
      role="img"
      aria-label="Your horn"
      on.pointerdown={hand.press(event)}
      on.pointermove={hand.move(event)}
      on.pointerup={hand.release(event)}
      on.pointercancel={hand.interrupt(event)}
      on.pointerleave={hand.leave()}
    >
      <g class="horn" class.faded={@is_starting_over}>
        <Instrument layout={hand.layout} fingering={player.fingering} partial={breath.partial}/>
      </g>
      if breath.is_blowing(:mouthpiece) { <BreathRings/> }
      if @is_starting_over { <FirstLine/> }
    </svg>
    <Tally/>
  </div>
  <p class="hint">{hint()}</p>
}

// Each ring that the pointer crosses is the next note up.
view BreathRings() {
  live cup = hand.layout.cup()

  for partial in 1..=partial_count {
    <circle
      class="breath-ring"
      class.reached={breath.partial == partial}
      cx={@cup.x}
      cy={@cup.y}
      r={(F64(partial) - 0.5) * hand.breath_step}
      stroke-width={hand.breath_step - 2.0}
    />
  }
}

view FirstLine() {
  live line = workshop.sketch?.line() else []

  if not @line.is_empty() { <path class="first-line" d={tubing.path_through(@line)}/> }
}

fn hint() -> Text {
  sketch = workshop.sketch else return hint_for(hand.part)
  if sketch.is_out_of_brass() { return "That's all the brass there is. Let go to keep it." }
  match sketch.purpose {
    :new_horn => "Loop it, cross it, tangle it. A straight hairpin becomes a slide."
    :detour(_) =>
      "The loop comes back to its valve by itself. A longer one drops the notes further."
    :longer(_) => "The longer the tube, the lower its notes."
  }
}

fn hint_for(part: Part) -> Text {
  match part {
    :sky =>
      "Draw a looping line in the sky for a new horn, or pull a loop out of the tube for a valve."
    :mouthpiece => "Hold the mouthpiece to blow, and drag away from it to blow harder."
    :valve(_) => "Press the valve to send the air round its loop."
    :slide => "Drag the slide out to bend the notes down."
    :bell => "Pull the bell to draw more tube."
    :tube(_) if workshop.horn.valves.size == most_valves => "This horn has all three of its valves."
    :tube(_) => "Pull a loop out of the tube to add a valve here."
  }
}

// The picture, with the horn in front of the pasture.
import ../rules/horn { most_valves }
import ../rules/layout { Layout, handle_radius, picture_height, picture_width }
import ../rules/press { Part }
import ../rules/resonance { partial_count }
import ../state/breath
import ../state/hand
import ../state/lesson
import ../state/pasture
import ../state/player
import ../state/workshop
import ./cattle { Cattle, Tally, Wishes }
import ./instrument { Instrument }
import ./scenery { Scenery }
import ./tubing

// The old horn fades while the start of a new one is drawn.
live is_starting_over = workshop.sketch?.purpose == :new_horn and workshop.sketched is none

// The invitation gives way to the slide and to the herd's homecoming, which need its room.
live is_inviting = workshop.is_untouched and player.slide_out == 0 and not pasture.is_all_home

pub view Stage() {
  live framing = "translate({hand.frame.offset.x} {hand.frame.offset.y}) scale({hand.frame.scale})"

  <div class="stage">
    <Scenery/>
    <Cattle/>
    <svg
      class="easel"
      class.is-over-handle={hand.part is :mouthpiece | :valve(_) | :slide | :bell}
      viewBox="0 0 {picture_width} {picture_height}"
      role="img"
      aria-label="Your horn"
      on.pointerdown={hand.press(event)}
      on.pointermove={hand.move(event)}
      on.pointerup={hand.release(event)}
      on.pointercancel={hand.interrupt(event)}
      on.pointerleave={hand.leave()}
    >
      if @is_inviting { <Invitation/> }
      <g class="horn" class.faded={@is_starting_over} transform={@framing}>
        <Instrument
          layout={hand.layout}
          frame={hand.frame}
          fingering={player.fingering}
          partial={breath.partial}
        />
      </g>
      if breath.is_blowing(:mouthpiece) { <svg aria-hidden="true"><BreathRings/></svg> }
      if @is_starting_over { <FirstLine/> }
    </svg>
    <svg class="front" viewBox="0 0 {picture_width} {picture_height}" aria-hidden="true">
      <Wishes/>

      // Not even a letter may hide the slide's handle, so it's shown again here.
      <g transform={@framing}>
        if hand.handle is not none and not @is_starting_over { <use href="#handle"/> }
        if lesson.next_way is some(way) { <SlidePlace slide_out={way.fingering.slide}/> }
      </g>
    </svg>
    <Tally/>
  </div>
  <p class="hint">{hint()}</p>
}

view Invitation() {
  <g class="invitation">
    <path
      pathLength="1"
      d="M176 72C206 78 236 58 228 42S196 50 216 70S272 72 268 52S238 58 258 74S300 70 312 60"
    />
    <text x="324" y="66">"Draw your own, anywhere in the sky"</text>
  </g>
}

// A ring around the place where the slide's handle should be for a tune's next note.
view SlidePlace(slide_out: Int) {
  if Layout.of(workshop.horn, slide_out).handle() is some(place) {
    <circle class="slide-place" cx={place.x} cy={place.y} r={handle_radius + 5.0}/>
  }
}

// Each ring that the pointer crosses is the next note up.
view BreathRings() {
  for partial in 1..=partial_count {
    <circle
      class="breath-ring"
      class.reached={breath.partial == partial}
      cx={hand.cup.x}
      cy={hand.cup.y}
      r={(F64(partial) - 0.5) * hand.breath_step}
      stroke-width={hand.breath_step - 2.0}
    />
  }
}

view FirstLine() {
  live line = workshop.sketch?.line() else []

  if not @line.is_empty() { <path class="first-line" d={tubing.path_through(@line)}/> }
}

fn hint() -> Text {
  sketch = workshop.sketch else return hint_for(hand.part)
  if sketch.is_out_of_brass() { return "That's all the brass there is. Let go to keep it." }
  match sketch.purpose {
    :new_horn => "Loop it, cross it, tangle it. A straight hairpin becomes a slide."
    :detour(_) =>
      "The loop comes back to its valve by itself. A longer one drops the notes further."
    :longer(_, _) => "The longer the tube, the lower its notes."
  }
}

fn hint_for(part: Part) -> Text {
  match part {
    :sky =>
      "Draw a looping line in the sky for a new horn, or pull a loop out of the tube for a valve."
    :mouthpiece => "Hold the mouthpiece to blow, and drag away from it to blow harder."
    :valve(_) => "Press the valve to send the air round its loop."
    :slide => "Drag the slide out to bend the notes down."
    :bell => "Pull the bell to draw more tube."
    :tube(_) if workshop.horn.valves.size == most_valves => "This horn has all three of its valves."
    :tube(_) => "Pull a loop out of the tube to add a valve here."
  }
}

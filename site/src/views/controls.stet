// The valves, the slide, the flare and the trims, as ordinary controls.
import icons { Icon }
import ../rules/flare
import ../rules/horn { Valve }
import ../rules/pipe { step_length }
import ../state/lesson
import ../state/player
import ../state/workshop

pub view Controls() {
  <div class="controls">
    <div class="valves" role="group" aria-label="Valves">
      <span class="name">"Valves"</span>
      <div class="buttons">
        for i, valve in workshop.horn.valves key i { <ValveButton index={i} valve={valve}/> }
        if workshop.horn.valves.is_empty() { <p>"None yet. Pull a loop out of the tube."</p> }
      </div>
    </div>
    <SlideControl/>
    <label>
      <span class="name">"Flare" <output class="bell-width">"{bell_width()} mm bell"</output></span>
      <input
        type="range"
        aria-label="Flare"
        min="0"
        max="100"
        value={workshop.horn.flare}
        on.input={workshop.try_flare(value)}
        on.change={workshop.keep_flare(value)}
      />
    </label>
    <div class="trims">
      <TrimButton steps={2}/>
      <TrimButton steps={20}/>
    </div>
  </div>
}

fn bell_width() -> Text { flare.width_at(workshop.horn.flare, 1.0).to_fixed(0) }

// A finger gives no click while another is holding a note or drawing. So a finger trims as it
// lifts, and the click that might follow is prevented.
view TrimButton(steps: Size) {
  <button
    class="small"
    on.click={workshop.trim(steps)}
    on.pointerup={if event.touch { workshop.trim(steps) }}
    on.touchend.prevent={}
  >
    "Trim {steps * step_length} mm"
  </button>
}

view ValveButton(index: Size, valve: Valve) {
  live number = index + 1

  <div class="valve valve-{@number}">
    <button
      class="plain press"
      aria-label="Valve {@number}"
      aria-pressed={player.fingering.valves[index]}
      data-tip="Click to leave it down, or hold"
      data-tip-keys="{@number}"
      on.click={player.toggle_valve(index)}
    >
      <b>"{@number}"</b>
      <span class="adds">"+{valve.detour.length().with_commas()} mm"</span>
    </button>
    <button
      class="plain remove"
      aria-label="Remove valve {@number}"
      data-tip="Remove"
      on.click={workshop.remove_valve(index)}
    >
      <Icon name={icons.x}/>
    </button>
  </div>
}

view SlideControl() {
  if workshop.horn.slide is some(slide) {
    <label class="slide">
      <span class="name">"Slide" <output class="slide-out">"{player.pull} mm out"</output></span>
      <input
        type="range"
        aria-label="Slide"
        min="0"
        max={slide.travel()}
        value={player.pull}
        on.input={player.pull_slide(value)}
      />
      if lesson.next_way is some(way) {
        along = F64(way.fingering.slide) / F64(slide.travel())
        <span class="track" aria-hidden="true">
          <i class="slide-mark" style.left="{100.0 * along}%"></i>
        </span>
      }
    </label>
  } else {
    <div class="no-slide">
      <span class="name">"Slide"</span>
      <p>"Needs a straight hairpin."</p>
    </div>
  }
}

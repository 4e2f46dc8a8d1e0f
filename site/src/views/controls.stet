// The valves, the slide, the flare and the trims, as ordinary controls.
import icons { Icon }
import ../rules/flare
import ../rules/horn { Valve }
import ../rules/pipe { step_length }
import ../state/lesson
import ../state/player
import ../state/workshop

pub view Controls() {
  <div class="controls">
    <div class="valves" role="group" aria-label="Valves">
      <span class="name">"Valves"</span>
      <div class="buttons">
        for i, valve in workshop.horn.valves key i { <ValveButton index={i} valve={valve}/> }
        if workshop.horn.valves.is_empty() { <p>"None yet. Pull a loop out of the tube."</p> }
      </div>
    </div>
    <SlideControl/>
    <label>
      <span class="name">"Flare" <output class="bell-width">"{bell_width()} mm bell"</output></span>
      <Slider
        label="Flare"
        most={100}
        shown={workshop.horn.flare}
        on.move={workshop.try_flare(value)}
        on.keep={workshop.keep_flare()}
        on.abandon={workshop.drop_flare()}
      />
    </label>
    <div class="trims">
      <TrimButton steps={2}/>
      <TrimButton steps={20}/>
    </div>
  </div>
}

fn bell_width() -> Text { flare.width_at(workshop.horn.flare, 1.0).to_fixed(0) }

// A slider moves as soon as it's touched, before the browser knows whether the finger will scroll.
// So each move is a trial, which is then kept or abandoned.
view Slider(label: Str, most: Int, shown: Int, on.move: Int, on.keep, on.abandon) {
  var is_touched = false
  var has_pointer = false

  // A finger that lands during another's scroll moves the slider too, but never gets a pointer.
  live is_taken_over = @is_touched and not @has_pointer

  <input
    type="range"
    aria-label={label}
    min="0"
    max={most}
    value={shown}
    on.input={if not @is_taken_over { on.move(value) }}
    on.change={on.keep()}
    on.pointerdown={@has_pointer = true}
    on.pointerup={@has_pointer = false}
    on.pointercancel={
      @has_pointer = false
      on.abandon()
    }
    on.touchstart={@is_touched = true}
    on.touchend={@is_touched = false}
    on.touchcancel={@is_touched = false}
  />
}

// A finger gives no click while another is holding a note or drawing. So a finger trims as it
// lifts, and the click that might follow is prevented.
view TrimButton(steps: Size) {
  <button
    class="small"
    on.click={workshop.trim(steps)}
    on.pointerup={if event.touch { workshop.trim(steps) }}
    on.touchend.prevent={}
  >
    "Trim {steps * step_length} mm"
  </button>
}

view ValveButton(index: Size, valve: Valve) {
  live number = index + 1

  <div class="valve valve-{@number}">
    <button
      class="plain press"
      aria-label="Valve {@number}"
      aria-pressed={player.fingering.valves[index]}
      data-tip="Click to leave it down, or hold"
      data-tip-keys="{@number}"
      on.click={player.toggle_valve(index)}
    >
      <b>"{@number}"</b>
      <span class="adds">"+{valve.detour.length().with_commas()} mm"</span>
    </button>
    <button
      class="plain remove"
      aria-label="Remove valve {@number}"
      data-tip="Remove"
      on.click={workshop.remove_valve(index)}
    >
      <Icon name={icons.x}/>
    </button>
  </div>
}

view SlideControl() {
  if workshop.horn.slide is some(slide) {
    <label class="slide">
      <span class="name">
        "Slide" <output class="slide-out">"{player.slide_out} mm out"</output>
      </span>
      <Slider
        label="Slide"
        most={slide.travel()}
        shown={player.slide_out}
        on.move={player.try_slide(value)}
        on.keep={player.keep_slide()}
        on.abandon={player.drop_slide()}
      />
      if lesson.next_way is some(way) {
        along = F64(way.fingering.slide) / F64(slide.travel())
        <span class="track" aria-hidden="true">
          <i class="slide-mark" style.left="{100.0 * along}%"></i>
        </span>
      }
    </label>
  } else {
    <div class="no-slide">
      <span class="name">"Slide"</span>
      <p>"Needs a straight hairpin."</p>
    </div>
  }
}

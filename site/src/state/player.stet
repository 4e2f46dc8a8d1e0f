// What the player is doing to the horn: blowing, and working the valves and the slide.
import ../rules/horn { Fingering, most_valves }
import ../rules/resonance { Partial }
import ./breath { Source }
import ./recital
import ./workshop

// A click leaves a valve down, since one pointer can't hold it and blow too. A key holds it.
var latched = [false; most_valves]
var keyed = [false; most_valves]

// Where the player has put the slide, in millimeters out. A touch on the Slide control may yet turn
// out to be a scroll, so until it ends, `before_trial` is where the slide would go back to.
data SlidePlace { out: Size = 0, before_trial: Size? = none }

var own_slide = SlidePlace {}

// While the page plays a tune, it works the valves and the slide. The player's own stay as they
// were, apart from the keys that are held.
live is_lent = recital.fingering is not none

// How far out the player has the slide, and how far out it's seen and heard. Both are within its
// travel, and they differ only while the page has the horn.
pub live own_slide_out = within_travel(@own_slide.out)
pub live slide_out = within_travel(recital.fingering?.slide else @own_slide.out)
pub live fingering = Fingering { valves: [is_down(0), is_down(1), is_down(2)], slide: @slide_out }

fn within_travel(slide: Size) -> Int { workshop.horn.slide_out(Fingering { slide }) }

fn is_down(valve: Size) -> Bool {
  is_held = recital.fingering?.valves[valve] else (@latched[valve] or @keyed[valve])
  valve < workshop.horn.valves.size and is_held
}

pub fn blow(source: Source, strength: Partial) {
  recital.give_way()
  breath.blow(source, strength)
}

pub fn toggle_valve(valve: Size) {
  if not @is_lent { @latched[valve] = not @latched[valve] }
}

pub fn set_valves(valves: [Bool; most_valves]) { @latched = valves }
pub fn key_valve(valve: Size, is_held: Bool) { @keyed[valve] = is_held }

// A move by the slide's handle is final, and so leaves nothing to go back to.
pub fn move_slide(millimeters: Int) {
  @own_slide = SlidePlace { out: if @is_lent { @own_slide.out } else { max(0, millimeters) } }
}

// A move by the Slide control is a trial, which is then kept or dropped.
pub fn try_slide(millimeters: Int) {
  if @is_lent { return }
  before_trial = @own_slide.before_trial else @own_slide.out
  @own_slide = SlidePlace { out: max(0, millimeters), before_trial }
}

pub fn keep_slide() { @own_slide.before_trial = none }

pub fn drop_slide() {
  @own_slide = SlidePlace { out: @own_slide.before_trial else return }
}

// Valves and a slide that are new to the horn start at rest.
task lift_valves {
  restart on workshop.horn.valves

  @latched = [false; most_valves]
}

task close_slide {
  restart on workshop.horn.slide

  @own_slide = SlidePlace {}
}

pub fn release_keys() { @keyed = [false; most_valves] }

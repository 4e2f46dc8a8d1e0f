// What the player's fingers are doing.
import ../rules/horn { Fingering, most_valves }
import ./workshop

// A click leaves a valve down, since one pointer can't hold it and blow too. A key holds it.
var latched = [false; most_valves]
var keyed = [false; most_valves]
var slide_out: Size = 0

// Where the Slide control has the slide, during a touch that may yet turn out to be a scroll.
var trial_pull: Size? = none

// While the page plays a tune, it works the valves and the slide. The player's own stay as they
// were, apart from the keys that are held.
var lent: Fingering? = none

pub live own_pull = workshop.horn.slide_out(Fingering { slide: @trial_pull else @slide_out })
pub live pull = if @lent is some(held) { workshop.horn.slide_out(held) } else { @own_pull }
pub live fingering = Fingering { valves: [is_down(0), is_down(1), is_down(2)], slide: @pull }

fn is_down(valve: Size) -> Bool {
  is_held = if @lent is some(held) { held.valves[valve] } else { @latched[valve] or @keyed[valve] }
  valve < workshop.horn.valves.size and is_held
}

pub fn lend(held: Fingering) { @lent = held }
pub fn take_back() { @lent = none }

pub fn toggle_valve(valve: Size) {
  if @lent is none { @latched[valve] = not @latched[valve] }
}

pub fn set_valves(valves: [Bool; most_valves]) { @latched = valves }
pub fn key_valve(valve: Size, is_held: Bool) { @keyed[valve] = is_held }

pub fn pull_slide(millimeters: Int) {
  try_pull(millimeters)
  keep_pull()
}

pub fn try_pull(millimeters: Int) {
  if @lent is none { @trial_pull = max(0, millimeters) }
}

pub fn keep_pull() { @slide_out = @trial_pull.take() else @slide_out }
pub fn drop_pull() { @trial_pull = none }

// Valves and a slide that are new to the horn start at rest.
task lift_valves {
  restart on workshop.horn.valves

  @latched = [false; most_valves]
}

task close_slide {
  restart on workshop.horn.slide

  (@slide_out, @trial_pull) = (0, none)
}

pub fn release_keys() { @keyed = [false; most_valves] }

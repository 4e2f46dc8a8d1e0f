// What the player's fingers are doing.
import ../rules/horn { Fingering, most_valves }
import ./workshop

// A click leaves a valve down, since one pointer can't hold it and blow too. A key holds it.
var latched = [false; most_valves]
var keyed = [false; most_valves]
var slide_out: Size = 0

pub live pull = workshop.horn.pull(Fingering { slide: @slide_out })
pub live fingering = Fingering { valves: [is_down(0), is_down(1), is_down(2)], slide: @pull }

fn is_down(valve: Size) -> Bool {
  valve < workshop.horn.valves.size and (@latched[valve] or @keyed[valve])
}

pub fn toggle_valve(valve: Size) { @latched[valve] = not @latched[valve] }
pub fn set_valves(valves: [Bool; most_valves]) { @latched = valves }
pub fn key_valve(valve: Size, is_held: Bool) { @keyed[valve] = is_held }
pub fn pull_slide(millimeters: Int) { @slide_out = max(0, millimeters) }

// Valves and a slide that are new to the horn start at rest.
task lift_valves {
  restart on workshop.horn.valves

  @latched = [false; most_valves]
}

task close_slide {
  restart on workshop.horn.slide

  @slide_out = 0
}

pub fn release_keys() { @keyed = [false; most_valves] }

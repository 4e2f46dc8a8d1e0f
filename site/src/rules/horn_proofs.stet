// The rules of the brief, for every horn. None of this runs.
part of horn

spec fn presses(up: Fingering, down: Fingering, valve: Int) -> Bool {
  up.slide == down.slide and every i in 0..most_valves {
    if i == valve { down.valves[i] and not up.valves[i] } else { down.valves[i] == up.valves[i] }
  }
}

// Whatever else is held, pressing a valve adds exactly its detour's length.
pub proof fn valve_adds_its_detour(horn: Horn, up: Fingering, down: Fingering, valve: Size) {
  require valve < horn.valves.size, presses(up, down, valve)
  claim horn.length(down) == horn.length(up) + horn.valves[valve].detour.length()

  length_is_its_parts(horn, up)
  length_is_its_parts(horn, down)
}

spec fn detour_length(horn: Horn, valve: Int, fingering: Fingering) -> Int {
  require 0 <= valve < most_valves

  is_down = valve < horn.valves.size and fingering.valves[valve]
  if is_down { horn.valves[valve].detour.length() } else { 0 }
}

// The air goes through all of the tube, both legs of the slide and each detour that's pressed,
// once. So wherever the tubing crosses, it takes no short cut.
pub proof fn length_is_its_parts(horn: Horn, fingering: Fingering) {
  claim horn.length(fingering)
    == horn.tube.length()
      + 2 * horn.pull(fingering)
      + detour_length(horn, 0, fingering)
      + detour_length(horn, 1, fingering)
      + detour_length(horn, 2, fingering)

  first_sections_add_up(horn, fingering, section_count)
}

spec fn passed(step: Int, tube_steps: Int, count: Int, length: Int) -> Int {
  require 0 <= step < tube_steps <= longest_tube

  if section_at(step, tube_steps) < count { length } else { 0 }
}

spec fn detour_before(horn: Horn, valve: Int, fingering: Fingering, count: Int) -> Int {
  require 0 <= valve < most_valves

  if valve >= horn.valves.size { return 0 }
  fitted = horn.valves[valve]
  passed(fitted.at, fitted.tube_steps, count, detour_length(horn, valve, fingering))
}

spec fn slide_before(horn: Horn, fingering: Fingering, count: Int) -> Int {
  slide = horn.slide else return 0
  pull = horn.pull(fingering)
  passed(slide.start(), slide.tube_steps, count, pull)
    + passed(slide.end() - 1, slide.tube_steps, count, pull)
}

proof fn first_sections_add_up(horn: Horn, fingering: Fingering, count: Int) {
  require 0 <= count <= section_count
  claim horn.bore(fingering)[..count].sum(section => section.length)
    == count * horn.tube.length()
      + 100 * slide_before(horn, fingering, count)
      + 100 * detour_before(horn, 0, fingering, count)
      + 100 * detour_before(horn, 1, fingering, count)
      + 100 * detour_before(horn, 2, fingering, count)

  if count > 0 { first_sections_add_up(horn, fingering, count - 1) }
}

// Of two horns with the same flare, the longer has every open note lower.
pub proof fn longer_horn_is_lower(short: Horn, long: Horn, partial: Partial) {
  require short.flare == long.flare, short.tube.length() < long.tube.length()
  claim long.note(Fingering {}, partial) < short.note(Fingering {}, partial)

  first_sections_add_up(short, Fingering {}, section_count)
  stretched_is_lower(short.bore(Fingering {}), long.bore(Fingering {}), partial)
}

// Pressing more valves, or pulling the slide further, never raises a note.
pub proof fn more_tubing_is_never_higher(
  horn: Horn,
  less: Fingering,
  more: Fingering,
  partial: Partial,
) {
  require less.slide <= more.slide
  require every i in 0..most_valves { more.valves[i] or not less.valves[i] }
  claim horn.note(more, partial) <= horn.note(less, partial)

  longer_is_never_higher(horn.bore(less), horn.bore(more), partial)
}

// A tangle has the same open notes as a straight horn of its length and flare.
pub proof fn crossings_change_nothing(tangled: Horn, straight: Horn, partial: Partial) {
  require tangled.flare == straight.flare, tangled.tube.length() == straight.tube.length()
  claim tangled.note(Fingering {}, partial) == straight.note(Fingering {}, partial)

  longer_is_never_higher(tangled.bore(Fingering {}), straight.bore(Fingering {}), partial)
  longer_is_never_higher(straight.bore(Fingering {}), tangled.bore(Fingering {}), partial)
}

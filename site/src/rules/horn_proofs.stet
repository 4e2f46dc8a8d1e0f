// The rules of the brief, for every horn. None of this runs.
part of horn

pub spec fn presses(up: Fingering, down: Fingering, valve: Int) -> Bool {
  up.slide == down.slide and every i in 0..most_valves {
    if i == valve { down.valves[i] and not up.valves[i] } else { down.valves[i] == up.valves[i] }
  }
}

// Whatever else is held, pressing a valve adds exactly its detour's length.
pub proof fn valve_adds_its_detour(horn: Horn, up: Fingering, down: Fingering, valve: Size) {
  require valve < horn.valves.size, presses(up, down, valve)
  claim horn.length(down) == horn.length(up) + horn.valves[valve].detour.length()

  length_is_its_parts(horn, up)
  length_is_its_parts(horn, down)
}

spec fn detour_length(horn: Horn, valve: Int, fingering: Fingering) -> Int {
  require 0 <= valve < most_valves

  is_down = valve < horn.valves.size and fingering.valves[valve]
  if is_down { horn.valves[valve].detour.length() } else { 0 }
}

// The air goes through all of the tube, both legs of the slide and each detour that's pressed,
// once. So wherever the tubing crosses, it takes no short cut.
pub proof fn length_is_its_parts(horn: Horn, fingering: Fingering) {
  claim horn.length(fingering)
    == horn.tube.length()
      + 2 * horn.slide_out(fingering)
      + detour_length(horn, 0, fingering)
      + detour_length(horn, 1, fingering)
      + detour_length(horn, 2, fingering)

  first_sections_add_up(horn, fingering, section_count)
}

spec fn passed(step: Int, tube_steps: Int, count: Int, length: Int) -> Int {
  require 0 <= step < tube_steps <= longest_tube

  if section_at(step, tube_steps) < count { length } else { 0 }
}

spec fn detour_before(horn: Horn, valve: Int, fingering: Fingering, count: Int) -> Int {
  require 0 <= valve < most_valves

  if valve >= horn.valves.size { return 0 }
  fitted = horn.valves[valve]
  passed(fitted.at, fitted.tube_steps, count, detour_length(horn, valve, fingering))
}

spec fn slide_before(horn: Horn, fingering: Fingering, count: Int) -> Int {
  slide = horn.slide else return 0
  slide_out = horn.slide_out(fingering)
  passed(slide.start(), slide.tube_steps, count, slide_out)
    + passed(slide.end() - 1, slide.tube_steps, count, slide_out)
}

proof fn first_sections_add_up(horn: Horn, fingering: Fingering, count: Int) {
  require 0 <= count <= section_count
  claim horn.bore(fingering)[..count].sum(section => section.length)
    == count * horn.tube.length()
      + 100 * slide_before(horn, fingering, count)
      + 100 * detour_before(horn, 0, fingering, count)
      + 100 * detour_before(horn, 1, fingering, count)
      + 100 * detour_before(horn, 2, fingering, count)

  if count > 0 { first_sections_add_up(horn, fingering, count - 1) }
}

// Of two horns with the same flare, the longer has every open note lower.
pub proof fn longer_horn_is_lower(short: Horn, long: Horn, partial: Partial) {
  require short.flare == long.flare, short.tube.length() < long.tube.length()
  claim long.note(Fingering {}, partial) < short.note(Fingering {}, partial)

  stretched_is_lower(short.bore(Fingering {}), long.bore(Fingering {}), partial)
}

// Pulling the bell never raises a note, whichever valves are down, wherever the slide is, and
// whether or not it was to be kept. If another slide took over, that's so while it's in. It lowers
// every note once the tube has grown by 4 mm and a thirtieth of the valves' and slide's tubing.
// Less than that may be lost in rounding to a millihertz.
pub proof fn pulling_the_bell_lowers(
  short: Horn,
  long: Horn,
  choice: SlideChoice,
  held: Fingering,
  partial: Partial,
) {
  require is_lengthened(short, long, choice)

  spec is_taken_over =
    choice == :best_slide and short.slide is not none and travels_further(short, long)

  require held.slide == 0 or not is_taken_over

  spec added = short.length(held) - short.tube.length()
  spec growth = long.tube.length() - short.tube.length()
  claim long.note(held, partial) <= short.note(held, partial)
  claim if 30 * (growth - 4) >= added { long.note(held, partial) < short.note(held, partial) }

  (before, after) = (short.bore(held), long.bore(held))
  prove every i in 0..section_count { before[i].length + growth <= after[i].length }
  longer_is_never_higher(before, after, partial)
  if 30 * (growth - 4) >= added {
    length_is_its_parts(short, held)
    prove every i in 0..section_count { before[i].length <= 12_000 + 100 * added }
    stretched_is_lower(before, after, partial)
  }
}

// A trim takes exactly its length off the air's way, and never flattens a note, whatever is held.
// It sharpens every note if it's at least 4 mm and a thirtieth of the valves' and slide's tubing.
pub proof fn trimming_sharpens(
  long: Horn,
  short: Horn,
  millimeters: Int,
  held: Fingering,
  partial: Partial,
) {
  require is_trimmed(long, short, millimeters)

  spec added = long.length(held) - long.tube.length()
  claim short.length(held) == long.length(held) - millimeters
  claim short.note(held, partial) >= long.note(held, partial)
  claim if 30 * (millimeters - 4) >= added { short.note(held, partial) > long.note(held, partial) }

  length_is_its_parts(long, held)
  length_is_its_parts(short, held)

  // Run backward, a trim is a pull of the bell that keeps the slide.
  pulling_the_bell_lowers(short, long, :keep_slide, held, partial)
}

// Adding or removing a valve changes no length or note that's played without it. The valves after
// it are renumbered, so each has the finger that the next one had.
pub proof fn other_valves_are_unchanged(
  fewer: Horn,
  more: Horn,
  index: Size,
  without: Fingering,
  with_it_up: Fingering,
  partial: Partial,
) {
  require has_one_more_valve(fewer, more, index), not with_it_up.valves[index]
  require without.slide == with_it_up.slide
  require every i in 0..fewer.valves.size {
    without.valves[i] == with_it_up.valves[if i < index { i } else { i + 1 }]
  }

  claim fewer.length(without) == more.length(with_it_up)
  claim fewer.note(without, partial) == more.note(with_it_up, partial)

  prove every i in 0..section_count { fewer.section(i, without) == more.section(i, with_it_up) }
}

// Blowing harder never gives a lower note.
pub proof fn harder_is_never_lower(horn: Horn, held: Fingering, soft: Partial, hard: Partial) {
  require soft <= hard
  claim horn.note(held, soft) <= horn.note(held, hard)

  partials_keep_order(horn.bore(held), soft, hard)
}

// Pressing more valves, or moving the slide further out, never raises a note.
pub proof fn more_tubing_is_never_higher(
  horn: Horn,
  less: Fingering,
  more: Fingering,
  partial: Partial,
) {
  require less.slide <= more.slide
  require every i in 0..most_valves { more.valves[i] or not less.valves[i] }
  claim horn.note(more, partial) <= horn.note(less, partial)

  longer_is_never_higher(horn.bore(less), horn.bore(more), partial)
}

// A tangle has the same open notes as a straight horn of its length and flare.
pub proof fn crossings_change_nothing(tangled: Horn, straight: Horn, partial: Partial) {
  require tangled.flare == straight.flare, tangled.tube.length() == straight.tube.length()
  claim tangled.note(Fingering {}, partial) == straight.note(Fingering {}, partial)

  longer_is_never_higher(tangled.bore(Fingering {}), straight.bore(Fingering {}), partial)
  longer_is_never_higher(straight.bore(Fingering {}), tangled.bore(Fingering {}), partial)
}

// A valve that the horn lacks changes no note, and nor does a slide that goes past its end.
pub proof fn what_it_lacks_is_ignored(horn: Horn, a: Fingering, b: Fingering, partial: Partial) {
  require horn.slide_out(a) == horn.slide_out(b)
  require every i in 0..horn.valves.size { a.valves[i] == b.valves[i] }
  claim horn.note(a, partial) == horn.note(b, partial)

  prove every i in 0..section_count { horn.section(i, a) == horn.section(i, b) }
}

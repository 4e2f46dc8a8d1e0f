// A horn, with its valves and its slide, and the column of air that they make.
//
// A pull is a stroke that lengthens the tube from its bell. The slide isn't pulled, but is some
// millimeters out.
part horn_proofs

import ./flare { Flare, bell_start_in, usual_flare, width_at }
import ./pipe { Pipe, step_length }
import ./point { Point }
import ./resonance { Extent, Millihertz, Partial, Section, partial_count, resonance }
import ./resonance { longer_is_never_higher, partials_keep_order, stretched_is_lower }
import ./slide { Slide, find_better_slide, find_slide, is_slide }

// These count steps, so a tube is from 0.4 to 12 meters long.
pub const shortest_tube = 80
pub const longest_tube = 2400
pub const shortest_detour = 16
pub const longest_detour = 1000
pub type TubeSteps = Int where shortest_tube <= it <= longest_tube

// Three valves have eight fingerings, which is as many as the chart has room for.
pub const most_valves = 3

// With a hundred sections, each is as many hundredths of a millimeter as the tube is millimeters.
const section_count = 100

// A detour leaves the tube at the start of step `at` and comes back to the same place. It bypasses
// nothing, so all of its length is added. `tube_steps` is how long the tube was when it was fitted.
pub data Valve { at: Size, detour: Pipe, tube_steps: TubeSteps }

// Which valves are down, and how many millimeters the slide is out. Whatever a horn lacks is
// ignored.
pub data Fingering { valves: [Bool; most_valves] = [false; most_valves], slide: Size = 0 }

pub type Horn {
  pub readonly mouthpiece: Point,
  pub readonly tube: Pipe,
  pub readonly flare: Flare,
  pub readonly valves: List<Valve>,
  pub readonly slide: Slide?,

  // This chooses how horn_code.stet writes a link, and changes no note. A link usually leaves the
  // slide to be found in the tube again, but has to write it out once a trim has cut into the tube
  // that it was found in.
  pub readonly is_slide_written_out: Bool = false,
}
  claim shortest_tube <= @tube.steps() <= longest_tube
  claim @valves.size <= most_valves
  claim every valve in @valves {
    valve.at < min(valve.tube_steps, @tube.steps()) * 85 / 100
      and valve.detour.steps() <= longest_detour
  }
  claim if @slide is some(slide) { is_slide(@tube, slide) and slide.tube_steps <= longest_tube }
  claim if @slide is some(slide) { @is_slide_written_out or slide.tube_steps <= @tube.steps() }

// This is none if the tube is too short or too long.
pub fn Horn.of(mouthpiece: Point, tube: Pipe, flare: Flare = usual_flare) -> Horn? {
  claim (result is not none) == (400 <= tube.length() <= 12_000)

  // However the tube crosses itself, it's kept whole, and gets no valve.
  claim if result is some(horn) {
    horn.tube == tube
      and horn.flare == flare
      and horn.valves.is_empty()
      and identical(horn.mouthpiece, mouthpiece)
  }

  if not (shortest_tube <= tube.steps() <= longest_tube) { return none }
  Horn { mouthpiece, tube, flare, valves: [], slide: find_slide(tube) }
}

pub fn Horn.set_flare(edit self, flare: Flare) {
  claim identical(self, Horn { ..old self, flare })

  @flare = flare
}

// All that can happen to a slide: it's found in the tube, it's read from a link that wrote it out,
// or the tube is about to be trimmed.
type SlideEvent = found(Slide) | restored(Slide) | trimming_to(TubeSteps)

// Only this changes a horn's slide, or how a link gives it.
fn Horn.record_for_slide(edit self, event: SlideEvent) {
  proved require match event {
    :found(slide) => is_slide(@tube, slide) and slide.tube_steps <= @tube.steps()
    :restored(slide) => is_slide(@tube, slide) and slide.tube_steps <= longest_tube
    :trimming_to(_) => true
  }

  (@slide, @is_slide_written_out) = match event {
    :found(slide) => (slide, false)
    :restored(slide) => (slide, true)
    :trimming_to(steps) => (@slide, @is_slide_written_out or steps < (@slide?.tube_steps else 0))
  }
}

// What becomes of a horn's slide if a pull of the bell draws a hairpin with more travel. A horn
// that has no slide gains one either way.
pub type SlideChoice = keep_slide | best_slide

// Pulls the bell. A tube that doesn't go on from this one, or is too long, is ignored.
pub fn Horn.lengthen_to(edit self, tube: Pipe, choice: SlideChoice) {
  spec is_longer = tube.headings.starts_with(old @tube.headings) and tube.length() <= 12_000
  claim if is_longer { @tube == tube } else { identical(self, old self) }
  claim is_lengthened(old self, self, choice)

  // If the tube hasn't grown, nothing has changed.
  claim @tube.steps() > old @tube.steps() or identical(self, old self)

  is_grown = @tube.steps() < tube.steps() <= longest_tube
  if not (is_grown and tube.headings.starts_with(@tube.headings)) { return }

  old_steps = @tube.steps()
  @tube = tube
  if choice == :keep_slide and @slide is not none { return }
  if find_better_slide(tube, old_steps, @slide?.leg else 0) is some(better) {
    @record_for_slide(:found(better))
  }
}

// The tube goes on from where it ended, and the rest is as it was. But a horn may gain a slide, and
// one that isn't to be kept may give way to one with more travel.
pub spec fn is_lengthened(short: Horn, long: Horn, choice: SlideChoice) -> Bool {
  long.tube.headings.starts_with(short.tube.headings)
    and identical(long.mouthpiece, short.mouthpiece)
    and long.flare == short.flare
    and long.valves == short.valves
    and (long.slide == short.slide
      or short.slide is none
      or (choice == :best_slide and travels_further(short, long)))
}

spec fn travels_further(short: Horn, long: Horn) -> Bool {
  (long.slide?.leg else 0) > (short.slide?.leg else 0)
}

pub fn Horn.bell_start(self) -> Int { bell_start_in(@tube.steps()) }

pub type TrimRefusal = too_short | valve_in_bell(index: Size) | slide_in_bell

// Cuts some steps off the bell's end, or else says why it can't.
pub fn Horn.trim(edit self, steps: Size) -> TrimRefusal? {
  spec left = old @tube.steps() - steps
  spec clears_valves = every valve in old @valves { valve.at < left * 85 / 100 }
  spec clears_slide = if old @slide is some(slide) { slide.end() <= left * 85 / 100 }
  claim (result is none) == (5 * left >= 400 and clears_valves and clears_slide)
  claim if result is none {
    is_trimmed(old self, self, 5 * steps)
  } else {
    identical(self, old self)
  }

  // The reason that's given is true.
  claim match result {
    some(:too_short) => 5 * left < 400
    some(:valve_in_bell(i)) => i < @valves.size and @valves[i].at >= left * 85 / 100
    some(:slide_in_bell) => not clears_slide
    none => true
  }

  kept = TubeSteps.of(@tube.steps() - steps) else return :too_short
  room = bell_start_in(kept)

  // A valve can be removed, but that's no help if the slide is in the way too.
  if @slide is some(slide) and slide.end() > room { return :slide_in_bell }
  if @valves.find_where(valve => valve.at >= room) is some(index) { return :valve_in_bell(index) }
  @record_for_slide(:trimming_to(kept))
  @tube = @tube.first(kept)
  none
}

// The tube has lost just this much from its end, and the rest is as it was.
pub spec fn is_trimmed(long: Horn, short: Horn, millimeters: Int) -> Bool {
  short.tube.length() == long.tube.length() - millimeters
    and long.tube.headings.starts_with(short.tube.headings)
    and identical(short.mouthpiece, long.mouthpiece)
    and short.flare == long.flare
    and short.valves == long.valves
    and short.slide == long.slide
}

// Returns false if there's no room for it, or its detour is too short or too long.
pub fn Horn.add_valve(edit self, at: Size, detour: Pipe) -> Bool {
  spec has_room = old @valves.size < 3 and at < old @tube.steps() * 85 / 100
  claim result == (has_room and 80 <= detour.length() <= 5000)
  claim if result { has_one_more_valve(old self, self, old @valves.size) }
  claim if result {
    @valves.last() == Valve { at, detour, tube_steps: @tube.steps() }
  }

  claim if not result { identical(self, old self) }

  @restore_valve(Valve { at, detour, tube_steps: @tube.steps() })
}

// The same, for a valve that may have been fitted before the bell was pulled or trimmed.
pub fn Horn.restore_valve(edit self, valve: Valve) -> Bool {
  claim if result { has_one_more_valve(old self, self, old @valves.size) }
  claim if result { @valves.last() == valve } else { identical(self, old self) }

  is_placed = valve.at < min(bell_start_in(valve.tube_steps), @bell_start())
  has_room = is_placed and @valves.size < most_valves
  if not (has_room and shortest_detour <= valve.detour.steps() <= longest_detour) { return false }
  @valves.push(valve)
  true
}

// Puts back a slide that a link wrote out. Returns false if it isn't a slide here.
pub fn Horn.restore_slide(edit self, slide: Slide) -> Bool {
  claim if result {
    identical(self, Horn { ..old self, slide, is_slide_written_out: true })
  }

  claim if not result { identical(self, old self) }

  if not (shortest_tube <= slide.tube_steps <= longest_tube and slide.lies_in(@tube)) {
    return false
  }

  @record_for_slide(:restored(slide))
  true
}

pub fn Horn.remove_valve(edit self, index: Size) {
  claim if index < old @valves.size { has_one_more_valve(self, old self, index) }
  claim if index >= old @valves.size { identical(self, old self) }

  if index < @valves.size { _ = @valves.remove(index) }
}

// The two are the same, but for the valve at `index`.
pub spec fn has_one_more_valve(fewer: Horn, more: Horn, index: Size) -> Bool {
  index < more.valves.size
    and fewer.valves == more.valves.without(index)
    and identical(fewer.mouthpiece, more.mouthpiece)
    and fewer.tube == more.tube
    and fewer.flare == more.flare
    and fewer.slide == more.slide
}

// How far out the slide really is, in millimeters.
pub fn Horn.slide_out(self, fingering: Fingering) -> Int {
  claim 0 <= result <= 250
  claim result == if @slide is some(slide) { min(fingering.slide, 5 * slide.leg) } else { 0 }

  min(fingering.slide, @slide?.travel() else 0)
}

// A valve or a slide stays in the section where it was fitted. So pulling or trimming the bell
// stretches or shrinks the air's way without changing its shape. If one moved to another section
// instead, a note could go the wrong way.
fn section_at(step: Int, tube_steps: Int) -> Int { step * section_count / tube_steps }

fn section_width(flare: Flare, section: Int) -> Extent {
  along = (F64(section) + 0.5) / F64(section_count)
  (width_at(flare, along) * 100.0).round().to_int_clamped(1, 100_000)
}

// How many millimeters a valve adds to one section.
fn Horn.detour_in(self, section: Int, valve: Int, fingering: Fingering) -> Int {
  require 0 <= valve < most_valves
  claim 0 <= result <= 5000

  if valve >= @valves.size or not fingering.valves[valve] { return 0 }
  Valve { at, detour, tube_steps } = @valves[valve]
  if section_at(at, tube_steps) == section { detour.length() } else { 0 }
}

// The slide adds the same length where each of its legs begins.
fn Horn.legs_in(self, section: Int, fingering: Fingering) -> Int {
  claim 0 <= result <= 500

  slide = @slide else return 0
  added = @slide_out(fingering)
  out = if section_at(slide.start(), slide.tube_steps) == section { added } else { 0 }
  back = if section_at(slide.end() - 1, slide.tube_steps) == section { added } else { 0 }
  out + back
}

fn Horn.section(self, index: Int, fingering: Fingering) -> Section {
  added = @legs_in(index, fingering)
    + @detour_in(index, 0, fingering)
    + @detour_in(index, 1, fingering)
    + @detour_in(index, 2, fingering)
  Section { length: @tube.length() + 100 * added, width: section_width(@flare, index) }
}

// The air's way from the lips to the bell. Added tubing is as wide as the place where it's added.
pub fn Horn.bore(self, fingering: Fingering) -> List<Section> {
  claim never panics
  claim terminates
  claim result.size == section_count
  claim every i in 0..section_count { result[i] == @section(i, fingering) }

  List.filled_by(section_count, i => @section(i, fingering))
}

// In millimeters, measured along the bore that gives the notes.
pub fn Horn.length(self, fingering: Fingering) -> Int {
  @bore(fingering).sum(section => section.length) / 100
}

pub fn Horn.note(self, fingering: Fingering, partial: Partial) -> Millihertz {
  claim never panics
  claim terminates

  resonance(@bore(fingering), partial)
}

// From the lowest up.
pub fn Horn.notes(self, fingering: Fingering) -> List<Millihertz> {
  claim result.size == partial_count
  claim every i in 0..partial_count { result[i] == @note(fingering, i + 1) }

  bore = @bore(fingering)
  List.filled_by(partial_count, i => resonance(bore, i + 1))
}

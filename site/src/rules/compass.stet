// Which of a piano's keys a horn can play, and the best way to play each.
part compass_proofs

import ./chart { Column, can_hold, columns_of, is_true_to }
import ./horn {
  Fingering, Horn, more_tubing_is_never_higher, most_valves, what_it_lacks_is_ignored,
}
import ./pitch { Height, Pitch, height_of, heights_keep_order }
import ./resonance { Partial, partial_count }

// In cents.
const tolerance = 30

pub fn counts_as(pitch: Pitch, key: Int) -> Bool {
  claim result == (pitch.key == key and -30 <= pitch.cents <= 30)

  pitch.key == key and pitch.cents.abs() <= tolerance
}

// `cents` is how far above its key the note is.
pub data Way { fingering: Fingering, partial: Partial, cents: Int }

// One note of the chart, which falls from `top` to `bottom` as the slide comes out.
data Sweep { valves: [Bool; most_valves], partial: Partial, top: Height, bottom: Height }

// The sweeps are in the order of the chart's columns.
pub type Compass { pub readonly horn: Horn, sweeps: List<Sweep> }
  claim every sweep in @sweeps { is_sweep_of(@horn, sweep) }
  claim every valves: [Bool; most_valves] {
    every partial: Partial {
      not can_hold(@horn, valves) or has_sweep(@sweeps, valves, partial)
    }
  }

pub fn Compass.of(horn: Horn) -> Compass {
  claim identical(result.horn, horn)

  columns = columns_of(horn, 0)
  var sweeps = List<Sweep>()
  for i, column in columns {
    invariant every done in 0..i {
      every partial: Partial { has_sweep(sweeps, columns[done].valves, partial) }
    }

    sweeps += sweeps_of(horn, column)
  }

  Compass { horn, sweeps }
}

fn sweeps_of(horn: Horn, column: Column) -> List<Sweep> {
  proved require is_true_to(horn, 0, column)
  claim every sweep in result { is_sweep_of(horn, sweep) }
  claim every partial: Partial { has_sweep(result, column.valves, partial) }

  List.filled_by(partial_count, i => {
    (valves, partial) = (column.valves, i + 1)
    top = 100 * column.pitches[i].key + column.pitches[i].cents
    bottom = if horn.slide is none { top } else { height(horn, valves, partial, travel_of(horn)) }
    Sweep { valves, partial, top, bottom }
  })
}

fn travel_of(horn: Horn) -> Size { horn.slide?.travel() else 0 }

fn height(horn: Horn, valves: [Bool; most_valves], partial: Partial, slide: Size) -> Height {
  claim never panics
  claim terminates

  height_of(horn.note(Fingering { valves, slide }, partial))
}

pub type Need = no_slide | slide | missing

// A quick answer, which may say that the slide will do for a note that it jumps over.
pub fn Compass.least_need(self, key: Int) -> Need {
  claim if result == :missing { not can_play(@horn, key) }

  if @sweeps.any(sweep => (sweep.top - 100 * key).abs() <= tolerance) { return :no_slide }
  if @sweeps.any(sweep => sweep.passes(key)) { return :slide }
  prove every sweep in @sweeps { never_sounds(@horn, sweep, key) } by {
    only_passing_sweeps_sound(@horn, sweep, key)
  }

  proof sweeps_cover_the_horn(self, key)
  :missing
}

// The slide in comes first, then the fewest cents off, the least slide and the chart's leftmost.
pub fn Compass.way_to(self, key: Int) -> Way? {
  claim is_answer(@horn, key, result)

  with_slide_in = @sweeps.filter_map(sweep => sweep.way(key, 0, sweep.top))
  if with_slide_in.min_by(way => way.cents.abs()) is some(way) { return way }
  with_slide_out = @sweeps.filter_map(sweep => sweep.nearest(@horn, key))
  if with_slide_out.is_empty() {
    proof sweeps_cover_the_horn(self, key)
  }

  with_slide_out.min_by(way => (way.cents.abs(), way.fingering.slide))
}

// This is none if `sounded` is too far from the key.
fn Sweep.way(self, key: Int, slide: Size, sounded: Height) -> Way? {
  cents = sounded - 100 * key
  if cents.abs() > tolerance { return none }
  Way { fingering: Fingering { valves: @valves, slide }, partial: @partial, cents }
}

fn Sweep.passes(self, key: Int) -> Bool { @bottom - tolerance <= 100 * key <= @top + tolerance }

// The note only falls, so it's nearest to the key just before it gets there, or just after.
fn Sweep.nearest(self, horn: Horn, key: Int) -> Way? {
  proved require is_sweep_of(horn, self)
  claim if result is some(way) {
    sounds(horn, way.fingering, way.partial, key)
  } else {
    never_sounds(horn, self, key)
  }

  proof only_passing_sweeps_sound(horn, self, key)
  if not @passes(key) { return none }
  var slide = @slide_down_to(horn, 100 * key)
  spec first = slide
  var sounded = height(horn, @valves, @partial, slide)

  // Several millimeters may round to the same cent, and the least of them is wanted.
  while slide > 0 {
    invariant slide <= first and sounded == height(horn, @valves, @partial, slide)
    invariant (sounded - 100 * key).abs()
      <= (height(horn, @valves, @partial, first) - 100 * key).abs()
    invariant slide == first
      or (sounded - 100 * key).abs()
        <= (height(horn, @valves, @partial, first - 1) - 100 * key).abs()

    before = height(horn, @valves, @partial, slide - 1)
    if (before - 100 * key).abs() > (sounded - 100 * key).abs() { break }
    (slide, sounded) = (slide - 1, before)
  }

  if (sounded - 100 * key).abs() > tolerance {
    proof jump_misses(horn, self, key, first)
  }

  @way(key, slide, sounded)
}

// The least slide that brings the note down as far as `target`, or else all of it.
fn Sweep.slide_down_to(self, horn: Horn, target: Int) -> Size {
  proved require is_sweep_of(horn, self)
  claim if @bottom > target {
    result == travel_of(horn)
  } else {
    height(horn, @valves, @partial, result) <= target
  }

  claim result == 0 or height(horn, @valves, @partial, result - 1) > target

  var least: Size = 0, enough = travel_of(horn)
  if enough > 0 {
    proof sweep_falls(horn, self, enough - 1, enough)
  }

  if @bottom > target { return enough }
  while least < enough {
    // The note is low enough at one bound, and still too high just short of the other.
    invariant least <= enough and height(horn, @valves, @partial, enough) <= target
    invariant least == 0 or height(horn, @valves, @partial, least - 1) > target

    middle = (least + enough) / 2
    is_enough = height(horn, @valves, @partial, middle) <= target
    if is_enough { enough = middle } else { least = middle + 1 }
  }

  least
}

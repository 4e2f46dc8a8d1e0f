// Which of a piano's keys a horn can play, and the best way to play each.
import ./chart { Column, columns_of }
import ./horn { Fingering, Horn, most_valves }
import ./pitch { Height, Pitch, height_of }
import ./resonance { Partial, partial_count }

// In cents.
const tolerance = 30

pub fn counts_as(pitch: Pitch, key: Int) -> Bool {
  claim result == (pitch.key == key and -30 <= pitch.cents <= 30)

  pitch.key == key and pitch.cents.abs() <= tolerance
}

// `cents` is how far above its key the note is.
pub data Way { fingering: Fingering, partial: Partial, cents: Int }

// One note of the chart, which falls from `top` to `bottom` as the slide comes out.
data Sweep { valves: [Bool; most_valves], partial: Partial, top: Height, bottom: Height }

// The sweeps are in the order of the chart's columns.
pub type Compass { pub readonly horn: Horn, sweeps: List<Sweep> }

pub fn Compass.of(horn: Horn) -> Compass {
  Compass { horn, sweeps: columns_of(horn, 0).flat_map(column => sweeps_of(horn, column)) }
}

fn sweeps_of(horn: Horn, column: Column) -> List<Sweep> {
  List.filled_by(partial_count, i => {
    (valves, partial) = (column.valves, i + 1)
    top = 100 * column.pitches[i].key + column.pitches[i].cents
    bottom = if horn.slide is none { top } else { height(horn, valves, partial, travel_of(horn)) }
    Sweep { valves, partial, top, bottom }
  })
}

fn travel_of(horn: Horn) -> Size { horn.slide?.travel() else 0 }

fn height(horn: Horn, valves: [Bool; most_valves], partial: Partial, slide: Size) -> Height {
  height_of(horn.note(Fingering { valves, slide }, partial))
}

pub type Need = no_slide | slide | missing

// A quick answer, which may say that the slide will do for a note that it jumps over.
pub fn Compass.least_need(self, key: Int) -> Need {
  if @sweeps.any(sweep => (sweep.top - 100 * key).abs() <= tolerance) { return :no_slide }
  if @sweeps.any(sweep => sweep.passes(key)) { :slide } else { :missing }
}

// The slide in comes first, then the fewest cents off, the least slide and the chart's leftmost.
pub fn Compass.way_to(self, key: Int) -> Way? {
  with_slide_in = @sweeps.filter_map(sweep => sweep.way(key, 0, sweep.top))
  if with_slide_in.min_by(way => way.cents.abs()) is some(way) { return way }
  with_slide_out = @sweeps.filter_map(sweep => sweep.nearest(@horn, key))
  with_slide_out.min_by(way => (way.cents.abs(), way.fingering.slide))
}

// This is none if `sounded` is too far from the key.
fn Sweep.way(self, key: Int, slide: Size, sounded: Height) -> Way? {
  cents = sounded - 100 * key
  if cents.abs() > tolerance { return none }
  Way { fingering: Fingering { valves: @valves, slide }, partial: @partial, cents }
}

fn Sweep.passes(self, key: Int) -> Bool { @bottom - tolerance <= 100 * key <= @top + tolerance }

// The note only falls, so it's nearest to the key just before it gets there, or just after.
fn Sweep.nearest(self, horn: Horn, key: Int) -> Way? {
  if not @passes(key) { return none }
  var slide = @slide_down_to(horn, 100 * key)
  var sounded = height(horn, @valves, @partial, slide)

  // Several millimeters may round to the same cent, and the least of them is wanted.
  while slide > 0 {
    before = height(horn, @valves, @partial, slide - 1)
    if (before - 100 * key).abs() > (sounded - 100 * key).abs() { break }
    (slide, sounded) = (slide - 1, before)
  }

  @way(key, slide, sounded)
}

// The least slide that brings the note down as far as `target`, or else all of it.
fn Sweep.slide_down_to(self, horn: Horn, target: Int) -> Size {
  var least: Size = 0, enough = travel_of(horn)
  if @bottom > target { return enough }
  while least < enough {
    middle = (least + enough) / 2
    is_enough = height(horn, @valves, @partial, middle) <= target
    if is_enough { enough = middle } else { least = middle + 1 }
  }

  least
}

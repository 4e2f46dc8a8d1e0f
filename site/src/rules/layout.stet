// Where the parts of a horn are, with its slide some way out. A Frame then fits them into
// the picture. pieces.stet cuts the tubing up for drawing, and press.stet finds what a press is on.
import ./flare { width_at }
import ./horn { Horn }
import ./pipe { Pipe, step_length }
import ./point { Point }
import ./slide { Slide }

// The picture, in millimeters.
pub const picture_width = 1000.0
pub const picture_height = 680.0

const wall = 2.0
pub const brace_width = 7.0
pub const handle_radius = 13.0

// A valve's casing is this big on slim tubing, and grows to go round tubing that's wider.
pub const least_casing_radius = 19.0

// The middle of the mouthpiece's cup is this far behind the start of the tube.
const cup_setback = 28.0

// A press this near the cup's middle blows. The frame and new valves give it more room than that,
// to clear the corners of its rim.
pub const cup_press_radius = 22.0
pub const cup_room_radius = 26.0

// A place on the middle of some tubing, with its direction and its outside width.
pub data Station { at: Point, heading: F64, width: F64 }

// For a valve that's fitted here.
pub fn Station.casing_radius(self) -> F64 { max(least_casing_radius, @width / 2.0 + 5.0) }

// Half the depth and half the width of the ellipse that's drawn for a bell that ends here.
pub fn Station.rim(self) -> (F64, F64) { (@width / 2.0 * 0.27 + 1.0, @width / 2.0 + 2.0) }

// A place that's some way ahead of this one, and some way to its side.
pub fn Station.beside(self, ahead: F64, across: F64) -> Point {
  @at + Point.toward(@heading) * ahead + Point.toward(@heading + 90.0) * across
}

// `tube` has a station for each end of each step, and `detours` has such a list for each valve.
// `slide_offset` is how far the slide's stations have moved, and which way.
pub data Layout {
  mouthpiece: Station,
  tube: List<Station>,
  detours: List<List<Station>>,
  slide: Slide?,
  slide_offset: Point,
  bell_start: Int,
}

pub fn Layout.of(horn: Horn, slide_out: Int) -> Layout {
  steps = F64(horn.tube.steps())
  var tube = stations(horn.tube, horn.mouthpiece, i => width_at(horn.flare, F64(i) / steps))

  // A slide may begin at the first station, and the mouthpiece doesn't go with it.
  mouthpiece = tube[0]
  var slide_offset = Point {}
  if horn.slide is some(slide) {
    slide_offset = Point.toward(F64(slide.axis)) * F64(slide_out)
    for i in slide.start()..=slide.end() { tube[i].at += slide_offset }
  }

  detours = horn.valves.map(valve => {
    width = width_at(horn.flare, F64(valve.at) / F64(valve.tube_steps))
    stations(valve.detour, tube[valve.at].at, _ => width)
  })

  Layout {
    mouthpiece,
    tube,
    detours,
    slide: horn.slide,
    slide_offset,
    bell_start: horn.bell_start(),
  }
}

fn stations(pipe: Pipe, start: Point, bore_at: fn(Int) -> F64) -> List<Station> {
  points = pipe.points(start)
  List.filled_by(points.size, i => {
    width = bore_at(i) + 2.0 * wall
    Station { at: points[i], heading: heading_around(pipe, i, width), width }
  })
}

// Wide tubing turns slowly, or a bell on a tight bend would fold over itself.
fn heading_around(pipe: Pipe, point: Int, width: F64) -> F64 {
  reach = (width / F64(2 * step_length)).round().to_int_clamped(1, 40)
  nearby = pipe.headings[max(0, point - reach)..min(pipe.steps(), point + reach)]
  F64(nearby.sum(heading => Int(heading))) / F64(nearby.size)
}

pub fn Layout.cup(self) -> Point {
  @mouthpiece.at - Point.toward(@mouthpiece.heading) * cup_setback
}

pub fn Layout.bell(self) -> Station { @tube[@tube.size - 1] }

// Where a station of the slide would be with the slide in.
pub fn Layout.pushed_in(self, station: Station) -> Station {
  Station { ..station, at: station.at - @slide_offset }
}

// The two ends of the bar that the slide is moved by.
pub fn Layout.brace(self) -> (Point, Point)? {
  slide = try @slide
  (from, to) = (@tube[slide.start() + slide.leg / 2].at, @tube[slide.end() - slide.leg / 2].at)
  across = F64(slide.axis + 90)
  (from, from + Point.toward(across) * (to - from).along(across))
}

pub fn Layout.handle(self) -> Point? { @brace().map(((from, to)) => (from + to) / 2.0) }

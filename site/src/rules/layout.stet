// Where the parts of a horn are in the picture, with its slide pulled out some way.
import ./flare { width_at }
import ./horn { Horn, Valve }
import ./pipe { Pipe, step_length }
import ./point { Point }
import ./slide { Slide }

// The picture, in millimeters.
pub const picture_width = 1000.0
pub const picture_height = 680.0

const wall = 2.0

// A place on the middle of some tubing, with its direction and its outside width.
pub data Station { at: Point, heading: F64, width: F64 }

// `tube` has a station for each end of each step, and `detours` has such a list for each valve.
pub data Layout { tube: List<Station>, detours: List<List<Station>>, slide: Slide?, pull: Point }

pub fn Layout.of(horn: Horn, pulled_by: Int) -> Layout {
  steps = F64(horn.tube.steps())
  var tube = stations(horn.tube, horn.mouthpiece, i => width_at(horn.flare, F64(i) / steps))
  var pull = Point {}
  if horn.slide is some(slide) {
    pull = Point.toward(F64(slide.axis)) * F64(pulled_by)
    for i in slide.start()..=slide.end() { tube[i].at += pull }
  }

  detours = horn.valves.map(valve => {
    stations(valve.detour, tube[valve.at].at, _ => width_at(horn.flare, F64(valve.at) / steps))
  })

  Layout { tube, detours, slide: horn.slide, pull }
}

pub fn stations(pipe: Pipe, start: Point, bore_at: fn(Int) -> F64) -> List<Station> {
  points = pipe.points(start)
  List.filled_by(points.size, i => {
    width = bore_at(i) + 2.0 * wall
    Station { at: points[i], heading: heading_around(pipe, i, width), width }
  })
}

// Wide tubing turns slowly, or a bell on a tight bend would fold over itself.
fn heading_around(pipe: Pipe, point: Int, width: F64) -> F64 {
  reach = (width / F64(2 * step_length)).round().to_int_clamped(1, 40)
  nearby = pipe.headings[max(0, point - reach)..min(pipe.steps(), point + reach)]
  F64(nearby.sum(heading => Int(heading))) / F64(nearby.size)
}

pub fn Layout.mouthpiece(self) -> Station { @tube[0] }
pub fn Layout.bell(self) -> Station { @tube[@tube.size - 1] }

// The two ends of the bar that the slide is pulled by.
pub fn Layout.brace(self) -> (Point, Point)? {
  slide = try @slide
  (from, to) = (@tube[slide.start() + slide.leg / 2].at, @tube[slide.end() - slide.leg / 2].at)
  across = F64(slide.axis + 90)
  (from, from + Point.toward(across) * (to - from).along(across))
}

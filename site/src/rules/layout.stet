// Where the parts of a horn are, with its slide pulled out some way. A Frame then fits them into
// the picture.
import ./flare { width_at }
import ./horn { Horn }
import ./pipe { Pipe, step_length }
import ./point { Point }
import ./slide { Slide }

// The picture, in millimeters.
pub const picture_width = 1000.0
pub const picture_height = 680.0

const wall = 2.0
const brace_width = 7.0
pub const handle_radius = 13.0

// A place on the middle of some tubing, with its direction and its outside width.
pub data Station { at: Point, heading: F64, width: F64 }

// For a valve that's fitted here.
pub fn Station.casing_radius(self) -> F64 { max(19.0, @width / 2.0 + 5.0) }

// Half the depth and half the width of the ellipse that's drawn for a bell that ends here.
pub fn Station.rim(self) -> (F64, F64) { (@width / 2.0 * 0.27 + 1.0, @width / 2.0 + 2.0) }

// A place that's some way ahead of this one, and some way to its side.
fn Station.beside(self, ahead: F64, across: F64) -> Point {
  @at + Point.toward(@heading) * ahead + Point.toward(@heading + 90.0) * across
}

// A piece turns too little to cross itself, so a later one passes cleanly over an earlier one.
const most_turn_in_piece = 150.0

// The first and last stations of each piece that some tubing is drawn in.
pub fn piece_ends(stations: [Station]) -> List<(Int, Int)> {
  var found = List<(Int, Int)>(), from = 0, turned = 0.0
  for i in 1..stations.size {
    turned += (stations[i].heading - stations[i - 1].heading).abs()
    if turned > most_turn_in_piece or i == stations.size - 1 {
      found.push((from, i))
      (from, turned) = (i, 0.0)
    }
  }

  found
}

// `tube` has a station for each end of each step, and `detours` has such a list for each valve.
pub data Layout {
  mouthpiece: Station,
  tube: List<Station>,
  detours: List<List<Station>>,
  slide: Slide?,
  pull: Point,
  bell_start: Int,
}

pub fn Layout.of(horn: Horn, pulled_by: Int) -> Layout {
  steps = F64(horn.tube.steps())
  var tube = stations(horn.tube, horn.mouthpiece, i => width_at(horn.flare, F64(i) / steps))

  // A slide may begin at the first station, and the mouthpiece doesn't go with it.
  mouthpiece = tube[0]
  var pull = Point {}
  if horn.slide is some(slide) {
    pull = Point.toward(F64(slide.axis)) * F64(pulled_by)
    for i in slide.start()..=slide.end() { tube[i].at += pull }
  }

  detours = horn.valves.map(valve => {
    width = width_at(horn.flare, F64(valve.at) / F64(valve.tube_steps))
    stations(valve.detour, tube[valve.at].at, _ => width)
  })

  Layout { mouthpiece, tube, detours, slide: horn.slide, pull, bell_start: horn.bell_start() }
}

fn stations(pipe: Pipe, start: Point, bore_at: fn(Int) -> F64) -> List<Station> {
  points = pipe.points(start)
  List.filled_by(points.size, i => {
    width = bore_at(i) + 2.0 * wall
    Station { at: points[i], heading: heading_around(pipe, i, width), width }
  })
}

// Wide tubing turns slowly, or a bell on a tight bend would fold over itself.
fn heading_around(pipe: Pipe, point: Int, width: F64) -> F64 {
  reach = (width / F64(2 * step_length)).round().to_int_clamped(1, 40)
  nearby = pipe.headings[max(0, point - reach)..min(pipe.steps(), point + reach)]
  F64(nearby.sum(heading => Int(heading))) / F64(nearby.size)
}

pub fn Layout.cup(self) -> Point { @mouthpiece.at - Point.toward(@mouthpiece.heading) * 28.0 }
pub fn Layout.bell(self) -> Station { @tube[@tube.size - 1] }

// The tube from where the slide's steel goes back into it, or all of it if there's no slide.
pub fn Layout.after_slide(self) -> List<Station> {
  end = @slide?.end() else return @tube
  [Station { ..@tube[end], at: @tube[end].at - @pull }] + @tube[end + 1..]
}

// The two ends of the bar that the slide is pulled by.
pub fn Layout.brace(self) -> (Point, Point)? {
  slide = try @slide
  (from, to) = (@tube[slide.start() + slide.leg / 2].at, @tube[slide.end() - slide.leg / 2].at)
  across = F64(slide.axis + 90)
  (from, from + Point.toward(across) * (to - from).along(across))
}

pub fn Layout.handle(self) -> Point? { @brace().map(((from, to)) => (from + to) / 2.0) }

// `tube` has the number of a station, and `valve` that of a valve, from 0. A valve includes its
// loop, and `slide` is the brace and the steel tubes that show when it's out.
pub type Part = sky | mouthpiece | valve(Size) | slide | bell | tube(Size)

// What's at a point, or within `reach` of it. Where tubing crosses, it's the run that's on top.
pub fn Layout.part_at(self, point: Point, reach: F64) -> Part {
  if @is_on_handle(point, 0.0) { return :slide }
  valves = List.filled_by(@detours.size, i => @detours[i][0].at.distance_to(point))
  if valves.min() is some(nearest) and nearest <= 19.0 + reach {
    return :valve(valves.find(nearest) else 0)
  }

  if @loop_under(point, 0.0) is some(valve) { return :valve(valve) }
  if @cup().distance_to(point) <= 22.0 + reach { return :mouthpiece }
  if @is_on_handle(point, reach) { return :slide }

  // The bell is in front of the rest of the tube, which takes a near miss only if it's nearer.
  to_bell = @distance_to_bell(point)
  if to_bell == 0.0 { return :bell }
  near = min(reach, to_bell)
  if (@station_under(point, 0.0) else @station_under(point, near)) is some(at) { return :tube(at) }
  if @is_on_slide_fittings(point, near) { return :slide }
  if @loop_under(point, near) is some(valve) { return :valve(valve) }

  // The sky around its mouth pulls it too, where a miss would otherwise replace the horn.
  is_by_bell = to_bell <= reach or @tube[@bell_start..].any(it => it.covers(point, reach))
  if is_by_bell { :bell } else { :sky }
}

// This goes by the bell as it's drawn, even where it folds over itself on a tight bend. That's its
// mouth, and its share of the pieces after the slide, which overlap by a step.
fn Layout.distance_to_bell(self, point: Point) -> F64 {
  (depth, radius) = @bell().rim()
  mouth = List.filled_by(72, i => {
    around = Point.toward(5.0 * F64(i))
    @bell().beside(depth * around.x, radius * around.y)
  })

  var nearest = point.distance_to_shape(mouth)
  tubing = @after_slide()
  start = @bell_start - (@tube.size - tubing.size)
  for (from, to) in piece_ends(tubing) {
    if to <= start { continue }
    piece = tubing[max(start, from - 1)..to + 1]
    left = piece.map(it => it.beside(0.0, -it.width / 2.0))
    right = piece.map(it => it.beside(0.0, it.width / 2.0))
    nearest = min(nearest, point.distance_to_shape(left + right.reversed()))
  }

  nearest
}

fn Layout.is_on_handle(self, point: Point, reach: F64) -> Bool {
  @handle() is some(handle) and handle.distance_to(point) <= handle_radius + reach
}

fn Layout.loop_under(self, point: Point, reach: F64) -> Size? {
  @detours.find_last_where(detour => detour.any(it => it.covers(point, reach)))
}

fn Station.covers(self, point: Point, reach: F64) -> Bool {
  @at.distance_to(point) <= @width / 2.0 + reach
}

fn Layout.is_on_slide_fittings(self, point: Point, reach: F64) -> Bool {
  (some(slide), some((from, to))) = (@slide, @brace()) else return false
  is_on_steel = [@tube[slide.start()], @tube[slide.end()]].any(end => {
    point.distance_to_line(end.at - @pull, end.at) <= end.width / 2.0 + reach
  })

  is_on_steel or point.distance_to_line(from, to) <= brace_width / 2.0 + reach
}

// The nearest station on the last run of tubing before the bell that covers a point.
fn Layout.station_under(self, point: Point, reach: F64) -> Size? {
  var i = try @tube[..@bell_start].find_last_where(it => it.covers(point, reach))
  while i > 0 and @tube[i - 1].at.distance_to(point) < @tube[i].at.distance_to(point) { i -= 1 }
  i
}

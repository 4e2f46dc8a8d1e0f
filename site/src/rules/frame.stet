// How a horn is moved over and shrunk, so that its slide stays in the picture.
import ./layout { Layout, Station, cup_room_radius, handle_radius, picture_height, picture_width }
import ./point { Point }

// How far these stick out from the tubing or from a part, in millimeters. `lip` is the side of the
// bell's rim with its outline, and all of the tubing is allowed that much.
const shadow = 7.0
const outline = 1.0
const lip = 3.0

// The default shows a horn where it was drawn.
pub data Frame { scale: F64 = 1.0, offset: Point = Point {} }

pub fn Frame.to_picture(self, on_horn: Point) -> Point { on_horn * @scale + @offset }
pub fn Frame.to_horn(self, in_picture: Point) -> Point { (in_picture - @offset) / @scale }

// It moves the horn no further than it has to, and only shrinks it if moving isn't enough.
pub fn Frame.around(layout: Layout) -> Frame {
  points = must_show(layout)
  var (low, high) = (points[0], points[0])
  for point in points {
    low = Point { x: min(low.x, point.x), y: min(low.y, point.y) }
    high = Point { x: max(high.x, point.x), y: max(high.y, point.y) }
  }

  size = high - low
  scale = 1.0 / max(1.0, max(size.x / picture_width, size.y / picture_height))
  x = shift(low.x, high.x, picture_width, scale)
  y = shift(low.y, high.y, picture_height, scale)
  Frame { scale, offset: Point { x, y } }
}

// Shrinks toward the middle of the picture, and then moves until both ends are inside.
fn shift(low: F64, high: F64, room: F64, scale: F64) -> F64 {
  max(-low * scale, min(room / 2.0 * (1.0 - scale), room - high * scale))
}

// That's all of the slide, and the middle of all the tubing. The rest mustn't be pushed out of the
// picture, but a bell or a mouthpiece that was drawn sticking out of it may stay so.
fn must_show(layout: Layout) -> List<Point> {
  tubing = layout.tube + layout.detours.flat_map(detour => detour)
  bell = layout.bell()

  // The rim is an ellipse, which bulges past the end of the tube.
  rim = Station { ..bell, at: bell.at + Point.toward(bell.heading) * (bell.rim().0 + outline) }
  rest = (tubing + [rim]).flat_map(station => sides(station, lip))
    + layout.detours.flat_map(detour => square(detour[0].at, detour[0].casing_radius() + outline))
    + square(layout.cup(), cup_room_radius)

  var points = tubing.map(station => station.at) + rest.map(nearest_in_picture)

  // A bell that was pulled while the horn had moved over can end up well outside.
  if bell.at != nearest_in_picture(bell.at) { points += sides(bell, lip) + sides(rim, lip) }
  if (layout.slide, layout.handle()) is (some(slide), some(handle)) {
    points += layout.tube[slide.start()..slide.end() + 1].flat_map(it => sides(it, shadow))
    points += square(handle, handle_radius + outline)
  }

  points
}

fn sides(station: Station, beyond: F64) -> List<Point> {
  across = Point.toward(station.heading + 90.0) * (station.width / 2.0 + beyond)
  [station.at - across, station.at + across]
}

fn square(middle: Point, reach: F64) -> List<Point> {
  [middle - Point { x: reach, y: reach }, middle + Point { x: reach, y: reach }]
}

fn nearest_in_picture(point: Point) -> Point {
  Point { x: point.x.clamp(0.0, picture_width), y: point.y.clamp(0.0, picture_height) }
}

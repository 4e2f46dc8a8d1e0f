// A place in the picture, or an offset, in millimeters. Y points down, so angles run clockwise.
pub data Point { x: F64 = 0.0, y: F64 = 0.0 }
pub Point is vector

// One millimeter in this direction.
pub fn Point.toward(degrees: F64) -> Point {
  Point { x: degrees.to_radians().cos(), y: degrees.to_radians().sin() }
}

pub fn Point.length(self) -> F64 { (@x * @x + @y * @y).sqrt() }
pub fn Point.distance_to(self, other: Point) -> F64 { (other - self).length() }
pub fn Point.degrees(self) -> F64 { @y.atan2(@x).to_degrees() }

// How far this offset goes in a direction.
pub fn Point.along(self, degrees: F64) -> F64 {
  unit = Point.toward(degrees)
  @x * unit.x + @y * unit.y
}

// How far this is from the nearest place on a straight line between two points.
pub fn Point.distance_to_line(self, from: Point, to: Point) -> F64 {
  direction = (to - from).degrees()
  nearest = (self - from).along(direction).clamp(0.0, from.distance_to(to))
  @distance_to(from + Point.toward(direction) * nearest)
}

expect Point { x: 4.0, y: 3.0 }.distance_to_line(Point {}, Point { x: 9.0 }) == 3.0
expect Point { x: -4.0, y: 3.0 }.distance_to_line(Point {}, Point { x: 9.0 }) == 5.0

// How far this is from a shape with these corners, or 0 if their outline goes round it.
pub fn Point.distance_to_shape(self, corners: [Point]) -> F64 {
  var windings = 0, nearest = F64.infinity()
  for i, from in corners {
    to = corners[(i + 1) % corners.size]
    nearest = min(nearest, @distance_to_line(from, to))
    if (from.y <= @y) == (to.y <= @y) { continue }
    crossing = from.x + (to.x - from.x) * (@y - from.y) / (to.y - from.y)
    if crossing > @x {
      windings += if from.y < to.y { 1 } else { -1 }
    }
  }

  if windings == 0 { nearest } else { 0.0 }
}

test "a point's distance to a triangle is 0 inside it, and to its nearest side or corner outside" {
  corners = [Point {}, Point { x: 9.0 }, Point { y: 9.0 }]
  expect Point { x: 2.0, y: 3.0 }.distance_to_shape(corners) == 0.0
  expect Point { x: -2.0, y: 3.0 }.distance_to_shape(corners).is_near(2.0, 0.001)
  expect Point { x: 12.0, y: -4.0 }.distance_to_shape(corners).is_near(5.0, 0.001)
}

// A place in the picture, or an offset, in millimeters. Y points down, so angles run clockwise.
pub data Point { x: F64 = 0.0, y: F64 = 0.0 }
pub Point is vector

// One millimeter in this direction.
pub fn Point.toward(degrees: F64) -> Point {
  Point { x: degrees.to_radians().cos(), y: degrees.to_radians().sin() }
}

pub fn Point.length(self) -> F64 { (@x * @x + @y * @y).sqrt() }
pub fn Point.distance_to(self, other: Point) -> F64 { (other - self).length() }
pub fn Point.degrees(self) -> F64 { @y.atan2(@x).to_degrees() }

// How far this offset goes in a direction.
pub fn Point.along(self, degrees: F64) -> F64 {
  unit = Point.toward(degrees)
  @x * unit.x + @y * unit.y
}

import ./flare { Flare }
import ./horn { Fingering, Horn }
import ./pipe { Pipe }
import ./samples { Sample }

type Across = Int where 0 <= it <= 1000
type Down = Int where 0 <= it <= 680
type Leg = Int where 20 <= it <= 120

// A hairpin from anywhere in the picture, which a link could give.
data Hairpin { x: Across, y: Down, heading: i16, leg: Leg, flare: Flare }

fn Hairpin.layout(self, slide: Size) -> Layout {
  tube = Pipe(@heading).then(@leg).then(20, 180).then(@leg + 30)
  horn = Horn.of(Point { x: F64(@x), y: F64(@y) }, tube, flare: @flare) else panic("it doesn't fit")
  Layout.of(horn, horn.slide_out(Fingering { slide }))
}

// How far inside the picture a point is shown.
fn depth(frame: Frame, point: Point) -> F64 {
  Point { x, y } = frame.to_picture(point)
  min(min(x, 1000.0 - x), min(y, 680.0 - y)) + 0.001
}

test "the whole slide, its handle and the middle of the tube are in the picture" (
  hairpin: Hairpin,
  slide_out: u8,
) {
  layout = hairpin.layout(slide_out)
  frame = Frame.around(layout)
  (some(slide), some(handle)) = (layout.slide, layout.handle()) else panic("there's no slide")
  expect 0.0 < frame.scale <= 1.0 and depth(frame, handle) >= 13.0 * frame.scale
  for i, station in layout.tube {
    width = if slide.start() <= i <= slide.end() { station.width } else { 0.0 }
    across = Point.toward(station.heading + 90.0) * (width / 2.0)
    expect depth(frame, station.at + across) >= 0.0 and depth(frame, station.at - across) >= 0.0
  }
}

test "a horn only moves if something is at an edge, and it never jumps" (
  hairpin: Hairpin,
  slide_out: u8,
) {
  (layout, next) = (hairpin.layout(slide_out), hairpin.layout(Int(slide_out) + 1))
  frame = Frame.around(layout)
  is_at_edge = layout.tube.any(it => depth(frame, it.at) <= it.width / 2.0 + 8.0)
  expect frame == Frame {} or is_at_edge
  cup = layout.cup()
  expect frame.to_picture(cup).distance_to(Frame.around(next).to_picture(cup)) < 3.0
}

test "each ready-made horn is shown where it's drawn" (sample: Sample) {
  expect Frame.around(Layout.of(sample.horn(), 0)) == Frame {}
}

test "a horn whose bell and mouthpiece stick out is shown where it's drawn, while its slide fits" {
  tube = Pipe(0).then(130).then(20, -180).then(130)
  horn = Horn.of(Point { x: 30.0, y: 110.0 }, tube) else panic("it doesn't fit")
  expect horn.slide?.travel() == 250 and Frame.around(Layout.of(horn, 250)) == Frame {}
}

// The trumpet's bend reaches 778 mm, and is 15 mm from its middle to the edge of its shadow.
test "a horn that has room to move over isn't shrunk" {
  trumpet = Sample.trumpet.horn()
  expect Frame.around(Layout.of(trumpet, 200)) == Frame {}
  frame = Frame.around(Layout.of(trumpet, 230))
  expect frame.scale == 1.0 and frame.offset.y == 0.0 and frame.offset.x.is_near(-23.0, 3.0)
}

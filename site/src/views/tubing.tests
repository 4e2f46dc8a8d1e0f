// Compares what's drawn with the horn that's played, and with what the pointer finds there.
import random
import ../rules/flare { Flare }
import ../rules/helpers { Plan, points_of, ring }
import ../rules/horn { Fingering, Horn }
import ../rules/press { part_at }
import ../rules/samples { Sample }
import ../rules/sketch { Sketch }

type Hundredths = Int where 0 <= it < 100

test "nothing that's drawn as part of the horn is taken for sky" (
  plan: Plan,
  slide: u8,
  share: Hundredths,
) {
  horn = plan.horn()
  layout = Layout.of(horn, horn.slide_out(Fingering { slide }))
  tubing = tube_pieces(layout) + layout.detours.flat_map(detour => pieces(detour, :copper))
  var lines = tubing.map(it => points_of(it.middle))
  if layout.brace() is some((from, to)) { lines.push([from, to]) }
  for line in lines {
    i = (line.size - 1) * share / 100
    point = line[i] + (line[i + 1] - line[i]) * (F64(share) / 100.0)
    expect part_at(layout, point, 0.0) != :sky
  }
}

// A path's points are rounded to a tenth of a millimeter.
test "the tube is drawn unbroken from the mouthpiece to the bell, as long as the air's way" (
  plan: Plan,
  slide: u8,
) {
  (horn, held) = (plan.horn(), Fingering { slide })
  layout = Layout.of(horn, horn.slide_out(held))
  var end = layout.mouthpiece.at, length = 0.0
  for it in tube_pieces(layout) {
    line = points_of(it.middle)
    expect line[0].distance_to(end) < 0.1
    for i in 1..line.size { length += line[i - 1].distance_to(line[i]) }
    end = line[line.size - 1]
  }

  expect layout.bell().at.distance_to(end) < 0.1 and length.is_near(F64(horn.length(held)), 0.5)
}

// These loops set off along the tube, and the larger ones cross its other leg or its bell.
test "a press anywhere on a loop is for a valve, unless it's on the slide's handle" (
  plan: Plan,
  slide: u8,
) {
  horn = plan.horn()
  layout = Layout.of(horn, horn.slide_out(Fingering { slide }))
  for station in layout.detours.flat_map(detour => detour) {
    is_on_handle = layout.handle() is some(handle) and handle.distance_to(station.at) <= 13.0
    expect is_on_handle or part_at(layout, station.at, 6.0) is :valve(_)
  }
}

test "a press anywhere on the slide's handle is for the slide, whatever is near it" (
  plan: Plan,
  slide: u8,
  degrees: u16,
  reach: u8,
) {
  var horn = plan.horn()
  fitted = horn.slide else return
  _ = horn.add_valve(fitted.start() + fitted.leg / 2, ring(20))
  layout = Layout.of(horn, horn.slide_out(Fingering { slide }))
  handle = layout.handle() else panic("the slide has no handle")
  for distance in [0.0, 12.9] {
    expect part_at(layout, handle + Point.toward(F64(degrees)) * distance, F64(reach)) == :slide
  }
}

// A hairpin and then a scribble over it, so that the bell ends up among tubing of every kind.
fn crowded_horn(seed: Int, flare: Flare) -> Horn {
  var dice = random.new(seed)
  var sketch = Sketch.new_horn(Sample.curly.horn(), Point { x: 150.0, y: 250.0 })
  for (x, y) in [(450.0, 250.0), (450.0, 310.0), (150.0, 310.0)] { sketch.follow(Point { x, y }) }
  for _ in 0..=dice.below(5) {
    sketch.follow(Point { x: 150.0 + 450.0 * dice.float(), y: 130.0 + 300.0 * dice.float() })
  }

  var horn = sketch.horn() else panic("the hairpin is long enough")
  horn.set_flare(flare)
  _ = horn.add_valve(dice.below(horn.bell_start()), ring(60))
  horn
}

// The outlines that are drawn for the tube, less their corners that come before the bell.
fn bell_shapes(layout: Layout) -> List<List<Point>> {
  var shapes = List<List<Point>>(), left = layout.tube.size - layout.bell_start
  for it in reverse tube_pieces(layout) {
    if left < 2 { break }
    corners = points_of(it.bands[Int(Band.edge)].replace("Z", ""))
    extra = max(0, corners.size / 2 - left)
    shapes.push(corners[extra..corners.size - extra])
    left -= points_of(it.middle).size - 1
  }

  shapes
}

// SVG fills what a path goes round.
fn fills(corners: [Point], point: Point) -> Bool {
  var turned = 0.0
  for i, corner in corners {
    turn = (corners[(i + 1) % corners.size] - point).degrees() - (corner - point).degrees()
    turned += (turn + 180.0).floor_mod(360.0) - 180.0
  }

  turned.abs() > 180.0
}

// The ellipse that the Bell view draws.
fn is_on_rim(bell: Station, point: Point) -> Bool {
  (offset, radius) = (point - bell.at, bell.width / 2.0)
  forward = offset.along(bell.heading) / (radius * 0.27 + 1.0)
  Point { x: forward, y: offset.along(bell.heading + 90.0) / (radius + 2.0) }.length() <= 1.0
}

// Places on the middle and near the sides of the tube before the bell, and on the steel and brace.
fn places_on_tubing(layout: Layout) -> List<Point> {
  var places = layout.tube[..layout.bell_start - 1].flat_map(it => {
    [-0.45, 0.0, 0.45].map(side => it.at + Point.toward(it.heading + 90.0) * (side * it.width))
  })

  var lines = tube_pieces(layout).filter(it => it.metal == :steel).map(it => points_of(it.middle))
  if layout.brace() is some((from, to)) { lines.push([from, to]) }
  for line in lines {
    places += List.filled_by(20, i => line[0] + (line[1] - line[0]) * (F64(i) / 20.0))
  }

  places
}

// A press that's within 2 mm of the bell's edge may go either way.
test "a press on tubing pulls the bell only where the bell is drawn over it, and then it does" (
  seed: u32,
  flare: Flare,
  slide: u8,
  reach: Hundredths,
) {
  horn = crowded_horn(Int(seed), flare)
  layout = Layout.of(horn, horn.slide_out(Fingering { slide }))
  bell = layout.tube[layout.bell_start..]
  shapes = bell_shapes(layout)
  for place in places_on_tubing(layout) {
    if bell.all(it => it.at.distance_to(place) > it.width / 2.0 + 20.0) { continue }
    covered = [(0.0, 0.0), (2.0, 0.0), (0.0, 2.0), (-2.0, 0.0), (0.0, -2.0)].count(((x, y)) => {
      near = place + Point { x, y }
      is_on_rim(layout.bell(), near) or shapes.any(shape => fills(shape, near))
    })

    part = part_at(layout, place, F64(reach) / 2.0)
    if covered == 0 { expect part != :bell and part != :sky }

    // Valves, the mouthpiece and the slide's handle come before any tubing.
    is_by_handle = layout.handle() is some(it) and it.distance_to(place) <= 13.0 + F64(reach) / 2.0
    if covered == 5 {
      expect part is :bell | :valve(_) | :mouthpiece or is_by_handle
    }
  }
}

test "the steel of a slide that ends just where the bell begins isn't part of the bell" {
  layout = Layout.of(crowded_horn(1376256, 0), 100)
  expect layout.slide?.end() == layout.bell_start
  expect part_at(layout, layout.tube[layout.bell_start].at - layout.slide_offset / 2.0, 0.0)
    == :slide
}

import ./helpers { Place, Stroke, followed, pen_places }
import ./horn_code
import ./press { part_at }
import ./samples { Sample }
import ./sketch { Sketch }
import ./tangle { tangle }

test "every loop has its length, ends under its casing, and is no wider than a hand" {
  for steps in 16..=200 {
    for heading in [0, 37, 90, -135, 1000] {
      bent = track(steps, heading)
      expect bent.length() == 5 * steps
      expect bent.end(Point {}).length() < if steps < 20 { 10.0 } else { 5.1 }
      expect bent.points(Point {}).all(it => it.along(F64(heading + 90)).abs() < 50.0)
      expect bent.points(Point {}).all(it => it.along(F64(heading)) < 460.0)
    }
  }
}

// Fits a loop at the page's place, and checks the picture. Returns false if there's no place.
fn add_checked(edit horn: Horn, steps: LoopSteps) -> Bool {
  at = find_berth(horn) else return false
  before = Frame.around(Layout.of(horn, 0))
  expect horn.add_valve(at, loop_for(horn, at, steps))
  expect horn_code.from_link(horn_code.to_link(horn)) == horn

  layout = Layout.of(horn, 0)
  added = layout.detours[horn.valves.size - 1]
  for station in added {
    (shown, reach) = (before.to_picture(station.at), before.scale * station.width / 2.0 - 0.5)
    expect reach <= shown.x <= 1000.0 - reach and reach <= shown.y <= 680.0 - reach
  }

  is_clear = List.filled_by(layout.tube.size, i => i).all(i => {
    is_in_slide = horn.slide is some(slide) and slide.start() <= i <= slide.end()
    gap = layout.tube[i].at.distance_to(added[0].at) - layout.tube[i].width / 2.0
    gap > added[0].casing_radius() or not (is_in_slide or i >= horn.bell_start())
  })

  expect is_clear and part_at(layout, layout.cup(), 0.0) != :valve(horn.valves.size - 1)
  for i, detour in layout.detours[..horn.valves.size - 1] {
    expect detour[0].at.distance_to(added[0].at) > 38.0
  }

  for slide_out in [0, horn.slide?.travel() else 0] {
    expect part_at(Layout.of(horn, slide_out), added[0].at, 0.0) == :valve(horn.valves.size - 1)
  }

  true
}

test "the ready-made horns have a clear place for each valve that they lack" {
  var horn = each(Sample.all).horn()
  if horn.valves.size == 3 { horn.remove_valve(1) }
  steps = each(16, 77, 200)
  while horn.valves.size < 3 { expect add_checked(edit horn, steps) }
}

test "a surprise has a clear place for each of three valves" (
  seed: u16,
  first: LoopSteps,
  second: LoopSteps,
  third: LoopSteps,
) {
  set_time_limit(120s)
  var horn = tangle(Sample.curly.horn(), seed)
  for steps in [first, second, third] { expect add_checked(edit horn, steps) }
}

fn drawn(stroke: [(Place, Place)]) -> Horn? {
  followed(Sketch.new_horn(Sample.curly.horn(), try pen_places(stroke).first()), stroke).horn()
}

test "a valve that's placed on any drawing is clear, and in the picture" (
  stroke: Stroke,
  flare: u8,
  steps: LoopSteps,
) {
  set_time_limit(120s)
  var horn = drawn(stroke) else return
  horn.set_flare(flare % 101)
  while horn.valves.size < 3 and add_checked(edit horn, steps) {}
}

test "a loop isn't hung over the mouthpiece, even in a corner" {
  var horn = drawn([(86, 67), (70, 0), (55, 70), (381, 0)]) else panic("it's too short")
  horn.set_flare(0)
  for _ in 0..2 { expect add_checked(edit horn, 48) }

  // What's left of the tube is curled round the mouthpiece.
  expect find_berth(horn) is none
}

test "the shortest horn has room for three valves along an edge, from a corner" {
  var horn =
    drawn(each([(0, 0), (430, 0)], [(1000, 680), (1000, 250)])) else panic("it's too short")
  for _ in 0..3 { expect add_checked(edit horn, 200) }
}

test "a horn that's all slide and bell has no place for a valve" {
  horn = Horn.of(Point { x: 300.0, y: 300.0 }, Pipe(0).then(33).then(12, 180).then(49))
    else panic("it's too short")
  expect horn.slide is not none and find_berth(horn) is none
}

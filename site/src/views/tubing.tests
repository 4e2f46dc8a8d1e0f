// Compares what's drawn with the horn that's played, and with what the pointer finds there.
import ../rules/helpers { Plan, points_of, ring }
import ../rules/horn { Fingering }

type Hundredths = Int where 0 <= it < 100

test "nothing that's drawn as part of the horn is taken for sky" (
  plan: Plan,
  slide: u8,
  share: Hundredths,
) {
  horn = plan.horn()
  layout = Layout.of(horn, horn.pull(Fingering { slide }))
  tubing = tube_pieces(layout) + layout.detours.flat_map(detour => pieces(detour, :copper))
  var lines = tubing.map(it => points_of(it.middle))
  if layout.brace() is some((from, to)) { lines.push([from, to]) }
  for line in lines {
    i = (line.size - 1) * share / 100
    point = line[i] + (line[i + 1] - line[i]) * (F64(share) / 100.0)
    expect layout.part_at(point, 0.0) != :sky
  }
}

// A path's points are rounded to a tenth of a millimeter.
test "the tube is drawn unbroken from the mouthpiece to the bell, as long as the air's way" (
  plan: Plan,
  slide: u8,
) {
  (horn, held) = (plan.horn(), Fingering { slide })
  layout = Layout.of(horn, horn.pull(held))
  var end = layout.mouthpiece.at, length = 0.0
  for it in tube_pieces(layout) {
    line = points_of(it.middle)
    expect line[0].distance_to(end) < 0.1
    for i in 1..line.size { length += line[i - 1].distance_to(line[i]) }
    end = line[line.size - 1]
  }

  expect layout.bell().at.distance_to(end) < 0.1 and length.is_near(F64(horn.length(held)), 0.5)
}

// These loops set off along the tube, and the larger ones cross its other leg or its bell.
test "a press anywhere on a loop is for a valve, unless it's on the slide's handle" (
  plan: Plan,
  slide: u8,
) {
  horn = plan.horn()
  layout = Layout.of(horn, horn.pull(Fingering { slide }))
  for station in layout.detours.flat_map(detour => detour) {
    is_on_handle = layout.handle() is some(handle) and handle.distance_to(station.at) <= 13.0
    expect is_on_handle or layout.part_at(station.at, 6.0) is :valve(_)
  }
}

test "a press anywhere on the slide's handle is for the slide, whatever is near it" (
  plan: Plan,
  slide: u8,
  degrees: u16,
  reach: u8,
) {
  var horn = plan.horn()
  fitted = horn.slide else return
  _ = horn.add_valve(fitted.start() + fitted.leg / 2, ring(20))
  layout = Layout.of(horn, horn.pull(Fingering { slide }))
  handle = layout.handle() else panic("the slide has no handle")
  for distance in [0.0, 12.9] {
    expect layout.part_at(handle + Point.toward(F64(degrees)) * distance, F64(reach)) == :slide
  }
}

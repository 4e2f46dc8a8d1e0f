// Compares what's drawn with what the pointer finds there.
import ../rules/helpers { Plan }
import ../rules/horn { Fingering }

fn points_of(path: Str) -> List<Point> {
  path[1..].split('L').list().map(place => {
    (x, y) = place.cut(' ')
    Point { x: x.to_float() else panic("no x"), y: y?.to_float() else panic("no y") }
  })
}

type Hundredths = Int where 0 <= it < 100

test "nothing that's drawn as part of the horn is taken for sky" (
  plan: Plan,
  slide: u8,
  share: Hundredths,
) {
  horn = plan.horn()
  layout = Layout.of(horn, horn.pull(Fingering { slide }))
  tubing = tube_pieces(layout) + layout.detours.flat_map(detour => pieces(detour, :copper))
  var lines = tubing.map(it => points_of(it.middle))
  if layout.brace() is some((from, to)) { lines.push([from, to]) }
  for line in lines {
    i = (line.size - 1) * share / 100
    point = line[i] + (line[i + 1] - line[i]) * (F64(share) / 100.0)
    expect layout.part_at(point, 0.0) != :sky
  }
}

import ./helpers { Place, Stroke, pen_places }

const origin = Point { x: 500.0, y: 300.0 }

fn traced(stroke: [(Place, Place)], most_steps: Int = 5000) -> Bender {
  var bender = Bender(origin, most_steps)
  for place in pen_places(stroke) { bender.follow(place) }
  bender
}

fn pipe_along(stroke: [(Place, Place)]) -> Pipe {
  traced(stroke).open_pipe() else panic("the stroke made no pipe")
}

test "a straight stroke makes a straight pipe of its own length" {
  pipe = pipe_along([(900, 300)])
  expect pipe.length() == 400 and pipe.headings.all(heading => heading == 0)
}

test "a circle's pipe is as long as its circumference, and stays on it" {
  center = origin - Point { x: 100.0 }
  var bender = Bender(origin, 5000)
  for degrees in 0..=360 by 5 { bender.follow(center + Point.toward(F64(degrees)) * 100.0) }
  pipe = bender.open_pipe() else panic("the circle made no pipe")
  expect 620 <= pipe.length() <= 635
  expect pipe.points(origin).all(point => point.distance_to(center).is_near(100.0, 3.0))
}

test "a shaky hand adds no length" {
  shaky: List<(Place, Place)> = List.filled_by(100, i => (504 + 4 * i, 298 + 4 * (i % 2)))
  expect 395 <= pipe_along(shaky).length() <= 405
}

test "a click or a twitch makes no pipe" {
  expect traced([]).open_pipe() is none and traced([(510, 310), (490, 295)]).closed_pipe() is none
}

test "the pipe stops growing when the brass runs out" {
  bender = traced([(1000, 300), (0, 300)], most_steps: 50)
  expect bender.is_full() and bender.open_pipe()?.steps() == 50
}

test "a pipe that's continued keeps what it had" {
  first = pipe_along([(700, 300)])
  var bender = Bender.continuing(first, origin, 5000)
  bender.follow(Point { x: 700.0, y: 600.0 })
  longer = bender.open_pipe() else panic("the pipe was lost")
  expect longer.headings.starts_with(first.headings)
  expect longer.end(origin).distance_to(Point { x: 700.0, y: 600.0 }) < 5.0
}

test "an open pipe ends near the pen" (stroke: Stroke) {
  bender = traced(stroke)
  pipe = bender.open_pipe() else return
  expect pipe.end(origin).distance_to(bender.pen) <= lead
}

test "a closed pipe ends within a step of its start" (stroke: Stroke) {
  pipe = traced(stroke).closed_pipe() else return
  expect pipe.end(origin).distance_to(origin) <= 5.001
}

test "a small scribble closes without a long way round" (wiggles: List<(u8, u8)>) {
  bender = traced(wiggles.map(((x, y)) => (468 + Int(x) / 4, 268 + Int(y) / 4)))
  closed = bender.closed_pipe() else return
  expect closed.length() < (bender.pipe?.length() else 0) + 260
}

// The tip is left with the start inside its tightest bend, where it once went round forever.
test "a flick in any direction closes" {
  for x in 450..=550 by 2 {
    for y in 250..=350 by 2 {
      pipe = traced([(x, y)]).closed_pipe() else continue
      expect pipe.length() < 300
    }
  }
}

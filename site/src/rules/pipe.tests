fn bent(first: i16, turns: [Turn]) -> Pipe {
  var pipe = Pipe(first)
  for turn in turns { pipe.add_step(turn) }
  pipe
}

test "a pipe is as long as the line that's drawn for it" (first: i16, turns: List<Turn>) {
  pipe = bent(first, turns)
  points = pipe.points(Point { x: 40.0, y: 70.0 })
  var drawn = 0.0
  for i in 1..points.size { drawn += points[i - 1].distance_to(points[i]) }
  expect drawn.is_near(F64(pipe.length()), 0.001)
}

test "a pipe reaches as far as it's drawn, to half a micrometer a step" (
  first: i16,
  turns: List<Turn>,
  direction: i16,
) {
  pipe = bent(first, turns)
  drawn = pipe.end(Point {}).along(F64(direction)) * 1000.0
  expect F64(reach(pipe.headings, direction)).is_near(drawn, 0.501 * F64(pipe.steps()))
}

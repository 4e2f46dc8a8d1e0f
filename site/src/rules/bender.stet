// Bends a pipe along a stroke as it's drawn.
//
// The pipe's tip chases the pen from a little way behind, and can only turn so fast. That irons out
// a shaky hand, and rounds any corner into a bend that brass could take.
import ./pipe { Heading, Pipe, sharpest_turn, step_length, stride }
import ./point { Point }

// This is just over the width of the tightest bend, so the tip can always steer toward the pen.
const lead = 30.0

// The tightest bend's width, with a margin for its being made of steps.
const turning_room = 32.0

// `pipe` is none until the pen has gone far enough to give it a direction.
pub type Bender { start: Point, tip: Point, pen: Point, pipe: Pipe?, most_steps: Int }

pub fn Bender.new(start: Point, most_steps: Int) -> Bender {
  Bender { start, tip: start, pen: start, pipe: none, most_steps }
}

// Goes on from the end of a pipe that begins at `start`.
pub fn Bender.continuing(pipe: Pipe, start: Point, most_steps: Int) -> Bender {
  end = pipe.end(start)
  Bender { start, tip: end, pen: end, pipe, most_steps }
}

pub fn Bender.is_full(self) -> Bool { (@pipe?.steps() else 0) >= @most_steps }

// A quick hand gives points that are far apart, so the pen is walked along the line between them.
pub fn Bender.follow(edit self, to: Point) {
  from = @pen
  hops = (from.distance_to(to) / 2.0).ceil().to_int_clamped(1, 10_000)
  for hop in 1..=hops {
    // The pen stays where the brass ran out, since a loop is closed by way of it.
    if @is_full() { return }
    @pen = from + (to - from) * (F64(hop) / F64(hops))
    while @tip.distance_to(@pen) > lead and not @is_full() { @step(@turn_toward(@pen)) }
  }
}

// The pipe, run on to where the pen is now.
pub fn Bender.open_pipe(self) -> Pipe? {
  var bender = copy self
  if bender.pipe is none { return none }
  while not bender.is_full() and bender.is_heading_for(bender.pen) {
    bender.step(bender.turn_toward(bender.pen))
  }

  bender.pipe
}

// The pipe, brought back round to where it began. This may take it past `most_steps`.
pub fn Bender.closed_pipe(self) -> Pipe? {
  var bender = copy self
  if bender.pipe is none { return none }
  bender.most_steps = Int.max_value()
  bender.follow(bender.start)
  while not bender.is_home() and not bender.can_reach(bender.start) { bender.step(0.0) }
  while not bender.is_home() { bender.step(bender.turn_toward(bender.start)) }

  bender.pipe
}

fn Bender.heading(self) -> Heading {
  @pipe?.last_heading() else (@pen - @tip).degrees().round().to_int_clamped(-180, 180)
}

// How far the tip would have to turn to face a point, from -180 to 180 degrees.
fn Bender.bearing(self, target: Point) -> F64 {
  ((target - @tip).degrees() - F64(@heading()) + 180.0).floor_mod(360.0) - 180.0
}

fn Bender.is_heading_for(self, target: Point) -> Bool {
  @tip.distance_to(target) > F64(step_length) / 2.0 and @bearing(target).abs() < 60.0
}

fn Bender.is_home(self) -> Bool { @tip.distance_to(@start) <= F64(step_length) }

// A point inside the tightest bend would be circled forever.
fn Bender.can_reach(self, target: Point) -> Bool {
  @tip.distance_to(target) > turning_room * @bearing(target).to_radians().sin().abs()
}

// The turn for one step of the arc that leads to a point.
fn Bender.turn_toward(self, target: Point) -> F64 {
  bearing = @bearing(target)
  if bearing.abs() > 90.0 { return bearing }
  curvature = 2.0 * bearing.to_radians().sin() / @tip.distance_to(target)
  (curvature * F64(step_length)).to_degrees()
}

fn Bender.step(edit self, turn: F64) {
  if edit @pipe is some(pipe) {
    pipe.add_step(turn.round().to_int_clamped(-sharpest_turn, sharpest_turn))
  } else {
    @pipe = Pipe(@heading())
  }

  @tip += stride(@heading())
}

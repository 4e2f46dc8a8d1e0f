// A run of tubing, as the direction of each of its equal steps.
//
// A pipe has no joints and no place of its own. So its length is a count, which is exact, and where
// it crosses itself there's nothing that could connect.
import ./point { Point }

pub const step_length = 5

// In degrees for each step, which makes the tightest bend about 29 mm across.
pub const sharpest_turn = 20
pub type Turn = Int where -sharpest_turn <= it <= sharpest_turn

// Degrees that keep counting past a full turn, so that a U can be told from a loop.
pub type Heading = Int where -1_000_000 <= it <= 1_000_000

pub type Pipe { pub readonly headings: List<Heading> }
  claim @headings.size > 0

// A pipe of one step.
pub fn Pipe.new(heading: Heading) -> Pipe { Pipe { headings: [heading] } }

pub fn Pipe.steps(self) -> Size { @headings.size }
pub fn Pipe.length(self) -> Int { @headings.size * step_length }
pub fn Pipe.last_heading(self) -> Heading { @headings[@headings.size - 1] }

pub fn Pipe.add_step(edit self, turn: Turn) { @headings.push(@last_heading() + turn) }

// The same pipe with more on its end, which turns evenly through `degrees`.
pub fn Pipe.then(take self, steps: Int, degrees: Int = 0) -> Pipe {
  var pipe = self
  for i in 0..steps {
    pipe.add_step(degrees * (i + 1) / steps - degrees * i / steps)
  }

  pipe
}

// The same pipe, cut off after some of its steps.
pub fn Pipe.first(self, steps: Size) -> Pipe {
  require 0 < steps <= @steps()

  Pipe { headings: @headings[..steps] }
}

pub fn stride(heading: Heading) -> Point { Point.toward(F64(heading)) * F64(step_length) }

// Where each step begins, and then where the last one ends.
pub fn Pipe.points(self, start: Point) -> List<Point> {
  claim result.size == @headings.size + 1

  var points: List<Point> = [start]
  for i, heading in @headings { points.push(points[i] + stride(heading)) }
  points
}

pub fn Pipe.end(self, start: Point) -> Point { @points(start)[@steps()] }

// How far a step goes in some direction, in micrometers. The rules that are proved use these whole
// numbers, since the prover can't follow a sine.
type Advance = Int where -5000 <= it <= 5000

const advances: List<Advance> = List.filled_by(360, degrees => {
  (stride(degrees).x * 1000.0).round().to_int_clamped(-5000, 5000)
})

pub fn advance(heading: Heading, direction: Heading) -> Advance {
  advances[(heading - direction).floor_mod(360)]
}

// How far some steps go in a direction, in micrometers.
pub fn reach(headings: [Heading], direction: Heading) -> Int {
  headings.sum(heading => Int(advance(heading, direction)))
}

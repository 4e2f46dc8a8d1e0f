// What makes a run of tubing a hairpin, which could slide out like a trombone's slide.
//
// A run is the headings of its steps. It has a leg of `leg` steps at each end, with the bend
// between them. The first leg goes along `axis`, and the bend turns through `swing`.
import ./pipe { Heading, advance, reach }

pub const shortest_leg = 14
pub const longest_leg = 50
pub const longest_bend = 64

pub type Leg = Int where shortest_leg <= it <= longest_leg
pub type Axis = Int where -999_000 <= it <= 999_000

// It's 180 for a bend that's clockwise.
pub type Swing = Int where it == 180 or it == -180

// In degrees. A hand can't draw a straight line, or two that are quite parallel.
pub const most_wobble = 10
pub const most_splay = 8
const most_bulge = 60

// In micrometers.
const most_stagger = 15_000
const narrowest_gap = 18_000

// Places that are fewer steps apart than this are close because they're on the same curve.
const neighboring_steps = 5

// The rule. It has its own numbers, so that a slip in those above can't change it.
pub spec fn is_hairpin(run: [Heading], leg: Leg, axis: Axis, swing: Swing) -> Bool {
  if not (14 <= leg <= 50 and 1 <= run.size - 2 * leg <= 64) { return false }
  (out, bend, back) = (run[..leg], run[leg..run.size - leg], run[run.size - leg..])
  across = axis + swing / 2

  // The legs are straight, and run in opposite directions.
  run_parallel = is_within(out, axis, 10)
    and is_within(back, axis + swing, 10)
    and (back.sum(it => Int(it)) - out.sum(it => Int(it)) - swing * leg).abs() <= 8 * leg

  // They meet the bend abreast, and keep apart all the way along.
  lie_side_by_side = reach(bend, axis).abs() <= 15_000 and has_gap(run, leg, across)

  // The bend is one U, which may bulge like a keyhole, but has no loop or zigzag.
  is_one_turn = is_within(bend, across, 150) and turns_one_way(bend, swing) and is_clear(bend)
  run_parallel and lie_side_by_side and is_one_turn
}

spec fn is_within(headings: [Heading], direction: Int, degrees: Int) -> Bool {
  every heading in headings { (heading - direction).abs() <= degrees }
}

// The second leg is 18 mm or more from the first, on the side that the bend turns to.
spec fn has_gap(run: [Heading], leg: Leg, across: Heading) -> Bool {
  run.size > 2 * leg and every i in 0..=leg { reach(run[i..run.size - i], across) >= 18_000 }
}

// It never turns back by more than 60 degrees.
spec fn turns_one_way(bend: [Heading], swing: Swing) -> Bool {
  every later in 0..bend.size {
    every earlier in 0..later {
      if swing > 0 { bend[earlier] - bend[later] <= 60 } else { bend[later] - bend[earlier] <= 60 }
    }
  }
}

// It never touches or crosses itself: places that are 25 mm apart along it are 18 mm apart.
spec fn is_clear(bend: [Heading]) -> Bool {
  every from in 0..bend.size {
    every steps in 5..=bend.size - from { ends_apart(bend[from..][..steps]) }
  }
}

spec fn ends_apart(headings: [Heading]) -> Bool {
  (x, y) = (reach(headings, 0), reach(headings, 90))
  x * x + y * y >= 18_000 * 18_000
}

// The cheapest tests come first, since most runs fail.
pub fn fits(run: [Heading], leg: Leg, axis: Axis, swing: Swing) -> Bool {
  claim if result { is_hairpin(run, leg, axis, swing) }

  if not (1 <= run.size - 2 * leg <= longest_bend) { return false }
  bend = run[leg..run.size - leg]
  across = axis + swing / 2
  stays_within(run[..leg], axis, most_wobble)
    and stays_within(run[run.size - leg..], axis + swing, most_wobble)
    and reach(bend, axis).abs() <= most_stagger
    and stays_within(bend, across, 90 + most_bulge)
    and never_turns_back(bend, swing)
    and keeps_its_gap(run, leg, across)
    and are_parallel(run, leg, swing)
    and never_meets_itself(bend)
}

fn stays_within(headings: [Heading], direction: Heading, degrees: Int) -> Bool {
  claim result == is_within(headings, direction, degrees)

  headings.all(heading => (heading - direction).abs() <= degrees)
}

fn never_turns_back(bend: [Heading], swing: Swing) -> Bool {
  claim if result { turns_one_way(bend, swing) }

  every later in 0..bend.size {
    every earlier in 0..later { (bend[later] - bend[earlier]) * swing / 180 >= -most_bulge }
  }
}

fn keeps_its_gap(run: [Heading], leg: Leg, across: Heading) -> Bool {
  require run.size > 2 * leg
  claim if result { has_gap(run, leg, across) }

  every i in 0..=leg { reach(run[i..run.size - i], across) >= narrowest_gap }
}

// Whether the legs' average directions are opposite, over any length that's measured from the bend.
fn are_parallel(run: [Heading], leg: Leg, swing: Swing) -> Bool {
  require run.size > 2 * leg

  (out, back) = (run[..leg], run[run.size - leg..])
  are_opposite(out, back, swing)
    and every steps in shortest_leg..leg { are_opposite(out[leg - steps..], back[..steps], swing) }
}

fn are_opposite(out: [Heading], back: [Heading], swing: Swing) -> Bool {
  (back.sum(it => Int(it)) - out.sum(it => Int(it)) - swing * out.size).abs()
    <= most_splay * out.size
}

fn never_meets_itself(bend: [Heading]) -> Bool {
  claim if result { is_clear(bend) }

  every from in 0..bend.size { keeps_away(bend[from..]) }
}

// Whether some tubing stays away from where it began, once it has left.
fn keeps_away(headings: [Heading]) -> Bool {
  claim if result {
    every steps in 5..=headings.size { ends_apart(headings[..steps]) }
  }

  var x = 0, y = 0
  for i, heading in headings {
    invariant x == reach(headings[..i], 0) and y == reach(headings[..i], 90)
    invariant every steps in 5..=i { ends_apart(headings[..steps]) }

    x += advance(heading, 0)
    y += advance(heading, 90)
    if i + 1 >= neighboring_steps and x * x + y * y < narrowest_gap * narrowest_gap { return false }
  }

  true
}

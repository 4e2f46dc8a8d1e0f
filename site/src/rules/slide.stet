// Finds the place in a tube, if there is one, that can be pulled out like a trombone's slide.
import ./pipe { Pipe, step_length }
import ./point { Point }

// In steps, and longest first, since a longer slide reaches more notes.
const leg_sizes = [50, 42, 34, 28, 22, 18, 14]
const shortest_leg = 14
const longest_bend = 64

// In degrees. A hand can't draw a straight line, or two that are quite parallel.
const most_wobble = 10
const most_splay = 8
const most_bulge = 60

// In millimeters.
const most_stagger = 15.0
const narrowest_gap = 18.0

// The bend is the tube's steps from `bend_start` up to `bend_end`, and has a leg of `leg` steps on
// each side. The first leg runs along `axis`. `swing` is 180 if the bend is clockwise, or
// else -180.
pub data Slide { bend_start: Int, bend_end: Int, leg: Int, axis: Int, swing: Int }

pub fn Slide.start(self) -> Int { @bend_start - @leg }
pub fn Slide.end(self) -> Int { @bend_end + @leg }

// It can come out as far as its legs are long, in millimeters.
pub fn Slide.travel(self) -> Int { @leg * step_length }

// The rule: two straight stretches run in opposite directions, with one short bend between them.
pub spec fn is_slide(tube: Pipe, slide: Slide) -> Bool {
  Slide { bend_start, bend_end, leg, axis, swing } = slide
  if not (14 <= leg <= 50 and leg <= bend_start < bend_end <= tube.steps() - leg) { return false }
  out = tube.headings[bend_start - leg..bend_start]
  back = tube.headings[bend_end..bend_end + leg]
  (swing == 180 or swing == -180)
    and bend_end - bend_start <= 64
    and (every i in bend_start - leg..bend_start { (tube.headings[i] - axis).abs() <= 10 })
    and (every i in bend_end..bend_end + leg { (tube.headings[i] - axis - swing).abs() <= 10 })
    and (back.sum(it => Int(it)) - out.sum(it => Int(it)) - swing * leg).abs() <= 8 * leg
}

// The slide with the longest legs, and then the shortest bend.
pub fn find_slide(tube: Pipe) -> Slide? {
  claim if result is some(slide) { is_slide(tube, slide) }

  points = tube.points(Point {})
  for leg in leg_sizes {
    if find_with_leg(tube, points, leg) is some(slide) { return slide }
  }

  none
}

fn find_with_leg(tube: Pipe, points: [Point], leg: Int) -> Slide? {
  require shortest_leg <= leg <= 50
  claim if result is some(slide) { is_slide(tube, slide) }

  stretches = straight_stretches(tube, leg)
  for bend in 1..=longest_bend {
    for start in 0..stretches.size - leg - bend {
      out = stretches[start] else continue
      back = stretches[start + leg + bend] else continue
      swing = if back > out { 180 } else { -180 }
      if (back - out - swing).abs() > most_splay { continue }
      axis = (out + back - swing) / 2
      slide = Slide { bend_start: start + leg, bend_end: start + leg + bend, leg, axis, swing }
      if are_side_by_side(points, slide) and fits(tube, slide) { return slide }
    }
  }

  none
}

// For each run of `size` steps, its average heading if it's straight.
fn straight_stretches(tube: Pipe, size: Int) -> List<Int?> {
  List.filled_by(max(0, tube.steps() - size + 1), start => {
    stretch = tube.headings[start..start + size]
    var (least, most) = (stretch[0], stretch[0])
    for heading in stretch {
      (least, most) = (min(least, heading), max(most, heading))
      if most - least > 2 * most_wobble { return none }
    }

    some((stretch.sum(it => Int(it)) + size / 2).floor_div(size))
  })
}

fn fits(tube: Pipe, slide: Slide) -> Bool {
  claim if result { is_slide(tube, slide) }

  slide.swing.abs() == 180
    and is_placed(tube, slide)
    and stays_within(tube, slide.start(), slide.bend_start, slide.axis, most_wobble)
    and stays_within(tube, slide.bend_end, slide.end(), slide.axis + slide.swing, most_wobble)
    and stays_within(
      tube,
      slide.bend_start,
      slide.bend_end,
      slide.axis + slide.swing / 2,
      90 + most_bulge,
    )
    and are_parallel(tube, slide)
}

fn stays_within(tube: Pipe, from: Int, to: Int, heading: Int, degrees: Int) -> Bool {
  require 0 <= from <= to <= tube.steps()
  claim result == every i in from..to { (tube.headings[i] - heading).abs() <= degrees }

  tube.headings[from..to].all(it => (it - heading).abs() <= degrees)
}

// The last part of a tube is its bell, which is too wide to slide.
fn is_placed(tube: Pipe, slide: Slide) -> Bool {
  shortest_leg <= slide.leg <= 50
    and slide.leg <= slide.bend_start < slide.bend_end <= tube.steps()
    and slide.bend_end - slide.bend_start <= longest_bend
    and slide.end() <= tube.steps() * 85 / 100
}

// Whether the legs' average directions are opposite, over any length that's measured from the bend.
fn are_parallel(tube: Pipe, slide: Slide) -> Bool {
  is_opposite_over(tube, slide, slide.leg)
    and every steps in shortest_leg..slide.leg { is_opposite_over(tube, slide, steps) }
}

fn is_opposite_over(tube: Pipe, slide: Slide, steps: Int) -> Bool {
  out = tube.headings[slide.bend_start - steps..slide.bend_start].sum(it => Int(it))
  back = tube.headings[slide.bend_end..slide.bend_end + steps].sum(it => Int(it))
  (back - out - slide.swing * steps).abs() <= most_splay * steps
}

// Whether the legs are abreast, with a gap between them at both ends.
fn are_side_by_side(points: [Point], slide: Slide) -> Bool {
  near = points[slide.bend_end] - points[slide.bend_start]
  far = points[slide.end()] - points[slide.start()]
  across = F64(slide.axis + slide.swing / 2)
  near.along(F64(slide.axis)).abs() <= most_stagger
    and min(near.along(across), far.along(across)) >= narrowest_gap
}

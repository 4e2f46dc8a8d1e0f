// Finds the place in a tube, if there is one, that can move out like a trombone's slide.
import ./flare { bell_start_in }
import ./hairpin { Axis, Leg, Swing, fits, is_hairpin, longest_bend, most_splay, most_wobble }
import ./pipe { Pipe, step_length }

// In steps, and longest first, since a longer slide reaches more notes.
const leg_sizes: List<Leg> = [50, 42, 34, 28, 22, 18, 14]

// The bend is the tube's steps from `bend_start` up to `bend_end`, and has a leg of `leg` steps on
// each side. The first leg runs along `axis`. `tube_steps` is how long the tube was when it was
// found.
pub data Slide {
  bend_start: Int,
  bend_end: Int,
  leg: Leg,
  axis: Axis,
  swing: Swing,
  tube_steps: Size,
}

pub fn Slide.start(self) -> Int { @bend_start - @leg }
pub fn Slide.end(self) -> Int { @bend_end + @leg }

// It can come out as far as its legs are long, in millimeters.
pub fn Slide.travel(self) -> Int { @leg * step_length }

// A slide is a hairpin. It isn't in the last 15% of the tube, or of the tube that it was found in.
pub spec fn is_slide(tube: Pipe, slide: Slide) -> Bool {
  (start, end) = (slide.bend_start - slide.leg, slide.bend_end + slide.leg)
  0 <= start < end <= min(slide.tube_steps, tube.steps()) * 85 / 100
    and is_hairpin(tube.headings[start..end], slide.leg, slide.axis, slide.swing)
}

// For a slide that was read from text, and not found in the tube.
pub fn Slide.lies_in(self, tube: Pipe) -> Bool {
  claim if result { is_slide(tube, self) }

  leg_sizes.has(@leg)
    and 0 <= @start() < @end() <= bell_start_in(min(@tube_steps, tube.steps()))
    and fits(tube.headings[@start()..@end()], @leg, @axis, @swing)
}

spec fn is_found_in(tube: Pipe, slide: Slide) -> Bool {
  is_slide(tube, slide) and slide.tube_steps <= tube.steps()
}

// The slide with the longest legs, and then the shortest bend.
pub fn find_slide(tube: Pipe) -> Slide? {
  claim if result is some(slide) { is_found_in(tube, slide) }

  find_better_slide(tube, tube.steps() - 1, 0)
}

// The same for a tube that has grown from `old_steps`, if its legs are longer than `old_leg`. It's
// the slide as the tube first offered it, so it stays the same as the tube goes on growing.
pub fn find_better_slide(tube: Pipe, old_steps: Size, old_leg: Int) -> Slide? {
  claim if result is some(slide) { is_found_in(tube, slide) and slide.leg > old_leg }

  for leg in leg_sizes {
    if leg <= old_leg { continue }
    stretches = straight_stretches(tube, leg)
    var first = find_with_leg(tube, tube.steps(), leg, stretches) else continue
    var too_short = old_steps
    while too_short + 1 < first.tube_steps {
      middle = (too_short + first.tube_steps) / 2
      if find_with_leg(tube, middle, leg, stretches) is some(slide) {
        first = slide
      } else {
        too_short = middle
      }
    }

    return first
  }

  none
}

// Looks at the tube as it was when it had `tube_steps`.
fn find_with_leg(tube: Pipe, tube_steps: Size, leg: Leg, stretches: [Int?]) -> Slide? {
  require tube_steps <= tube.steps()
  claim if result is some(slide) { is_found_in(tube, slide) and slide.leg == leg }

  room = bell_start_in(tube_steps)
  for bend in 1..=longest_bend {
    for start in 0..=room - 2 * leg - bend {
      out = stretches[start] else continue
      back = stretches[start + leg + bend] else continue
      swing: Swing = if back > out { 180 } else { -180 }
      if (back - out - swing).abs() > most_splay { continue }
      axis = (out + back - swing) / 2
      (bend_start, bend_end) = (start + leg, start + leg + bend)
      if fits(tube.headings[start..bend_end + leg], leg, axis, swing) {
        return Slide { bend_start, bend_end, leg, axis, swing, tube_steps }
      }
    }
  }

  none
}

// For each run of `size` steps, its average heading if it's straight.
fn straight_stretches(tube: Pipe, size: Int) -> List<Int?> {
  List.filled_by(max(0, tube.steps() - size + 1), start => {
    stretch = tube.headings[start..start + size]
    var (least, most) = (stretch[0], stretch[0])
    for heading in stretch {
      (least, most) = (min(least, heading), max(most, heading))
      if most - least > 2 * most_wobble { return none }
    }

    some((stretch.sum(it => Int(it)) + size / 2).floor_div(size))
  })
}

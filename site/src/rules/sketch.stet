// What a stroke does to a horn, which depends on where it starts.
import ./bender { Bender }
import ./frame { Frame }
import ./horn { Fingering, Horn, SlideChoice, has_one_more_valve, is_lengthened, longest_tube }
import ./layout { Layout, picture_height, picture_width }
import ./point { Point }

// This many steps leave room to close any detour before it's too long for a valve.
const longest_detour_stroke = 600

// Tubing keeps this far inside the picture.
const margin = 28.0

// For the bell, `offset` goes from the pen to the tube's end, so it can be pulled by any part.
pub type Purpose = new_horn | detour(at: Size) | longer(offset: Point, choice: SlideChoice)

// The pen is in the picture. `frame` holds still all through a stroke, so the tubing stays under
// it.
pub type Sketch {
  pub readonly purpose: Purpose,
  pub readonly frame: Frame,
  base: Horn,
  start: Point,
  bender: Bender,
}

pub fn Sketch.new_horn(base: Horn, pen: Point) -> Sketch {
  claim result.purpose is :new_horn and identical(result.base, base)

  inside = in_picture(pen)
  start = Point { x: inside.x.round(), y: inside.y.round() }
  Sketch { purpose: :new_horn, frame: Frame {}, base, start, bender: Bender(start, longest_tube) }
}

pub fn Sketch.detour(base: Horn, layout: Layout, at: Size) -> Sketch {
  claim result.purpose == :detour(at) and identical(result.base, base)

  (frame, start) = (Frame.around(layout), layout.tube[at].at)
  Sketch { purpose: :detour(at), frame, base, start, bender: Bender(start, longest_detour_stroke) }
}

// A slide that's out would close if another took its place, and the notes would jump up.
fn choice_for(slide_out: Size) -> SlideChoice {
  if slide_out > 0 { :keep_slide } else { :best_slide }
}

pub fn Sketch.longer(base: Horn, pen: Point, slide_out: Size) -> Sketch {
  claim result.purpose is :longer(_, choice) and (choice == :best_slide) == (slide_out == 0)
  claim identical(result.base, base)

  frame = Frame.around(Layout.of(base, base.slide_out(Fingering { slide: slide_out })))
  offset = frame.to_picture(base.tube.end(base.mouthpiece)) - pen
  bender = Bender.continuing(base.tube, base.mouthpiece, longest_tube)
  Sketch {
    purpose: :longer(offset, choice_for(slide_out)),
    frame,
    base,
    start: base.mouthpiece,
    bender,
  }
}

pub fn Sketch.follow(edit self, pen: Point) {
  claim identical(self, Sketch { ..old self, bender: @bender })

  offset = if @purpose is :longer(held_at, _) { held_at } else { Point {} }
  @bender.follow(@frame.to_horn(in_picture(pen + offset)))
}

// Says how far out the slide is now. If it has gone in or out during a pull of the bell, the pull
// starts afresh from the horn that's shown.
pub fn Sketch.set_slide_out(edit self, slide_out: Size) {
  claim match old @purpose {
    :longer(_, was) => @purpose is :longer(_, _) and is_lengthened(old @base, @base, was)
    else => identical(self, old self)
  }

  :longer(offset, choice) = @purpose else return
  if choice == choice_for(slide_out) { return }
  @base = @horn() else return
  @purpose = :longer(offset, choice_for(slide_out))
  @bender = Bender.continuing(@base.tube, @start, longest_tube)
}

pub fn Sketch.is_out_of_brass(self) -> Bool { @bender.is_full() }

// The horn that there'd be if the pen were lifted now, or none if the stroke is too short.
pub fn Sketch.horn(self) -> Horn? {
  // A stroke does the one thing that it began as, whatever tubing it crosses on the way.
  claim if result is some(next) {
    match @purpose {
      :new_horn => next.valves.is_empty() and next.flare == @base.flare
      :longer(_, choice) => is_lengthened(@base, next, choice)
      :detour(at) =>
        has_one_more_valve(@base, next, @base.valves.size) and next.valves.last()?.at == at
    }
  }

  var horn = @base
  match @purpose {
    :new_horn => return Horn.of(@start, try @bender.open_pipe(), flare: horn.flare)
    :longer(_, choice) => horn.lengthen_to(try @bender.open_pipe(), choice)
    :detour(at) => if not horn.add_valve(at, try @bender.closed_pipe()) { return none }
  }

  horn
}

// The line of the tubing so far, to show until there's enough for a horn.
pub fn Sketch.line(self) -> List<Point> { @bender.open_pipe()?.points(@start) else [] }

fn in_picture(point: Point) -> Point {
  Point {
    x: point.x.clamp(margin, picture_width - margin),
    y: point.y.clamp(margin, picture_height - margin),
  }
}

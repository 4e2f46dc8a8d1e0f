// What the pointer is doing in the picture.
import widgets/toasts
import ../rules/frame { Frame }
import ../rules/horn { most_valves }
import ../rules/layout { Layout, picture_width }
import ../rules/point { Point }
import ../rules/press { Part, part_at }
import ../rules/resonance { partial_count }
import ../rules/sketch { Sketch }
import ./breath
import ./player
import ./workshop

// How near a press has to be, in pixels.
const mouse_reach = 5.0
const finger_reach = 10.0

// A drag from the mouthpiece blows one partial harder for each of this many millimeters.
pub const breath_step = 36.0

// Only one pointer works the picture at a time, so a second finger can't spoil a stroke.
// `from`, `slide_out` and `scale` are from the press: the pointer, the slide and the size of the
// horn.
data Grip { pointer: Int, part: Part, from: Point, slide_out: Int, scale: F64 }

var grip: Grip? = none
var hovered = Part.sky

pub live layout = Layout.of(workshop.horn, player.slide_out)

// The old horn stays where it is until a stroke has made a new one.
live stroke_frame = if workshop.sketched is none { none } else { workshop.sketch?.frame }
pub live frame = @stroke_frame else Frame.around(@layout)
pub live cup = @frame.to_picture(@layout.cup())
pub live handle = @layout.handle().map(it => @frame.to_picture(it))

// The part that's held, or else the one that the pointer is over.
pub live part = @grip?.part else @hovered

fn point_of(event: PointerEvent) -> Point {
  Point { x: event.x, y: event.y } * (picture_width / event.width)
}

fn part_under(event: PointerEvent) -> Part {
  pixels = if event.touch { finger_reach } else { mouse_reach }
  reach = pixels * picture_width / event.width / @frame.scale
  part_at(@layout, @frame.to_horn(point_of(event)), reach)
}

pub fn press(event: PointerEvent) {
  if event.button != 0 or @grip is not none { return }
  (pressed, from) = (part_under(event), point_of(event))
  @grip = Grip {
    pointer: event.id,
    part: pressed,
    from,
    slide_out: player.own_slide_out,
    scale: @frame.scale,
  }

  match pressed {
    :sky => workshop.begin_sketch(Sketch.new_horn(workshop.horn, from))
    :bell => workshop.begin_sketch(Sketch.longer(workshop.horn, from, player.own_slide_out))
    :tube(_) if workshop.horn.valves.size == most_valves =>
      toasts.show("A horn has room for three valves. Remove one to draw another.")
    :tube(at) => workshop.begin_sketch(Sketch.detour(workshop.horn, @layout, at))
    :valve(valve) => player.toggle_valve(valve)
    :mouthpiece => blow_from(from)
    :slide => {}
  }
}

pub fn move(event: PointerEvent) {
  held = @grip else {
    @hovered = part_under(event)
    return
  }

  if held.pointer != event.id { return }
  match held.part {
    :mouthpiece => blow_from(point_of(event))
    :slide => drag_slide(held, point_of(event))
    else => workshop.follow(point_of(event), player.own_slide_out)
  }
}

fn blow_from(point: Point) {
  steps = @cup.distance_to(point) / breath_step
  player.blow(:mouthpiece, 1 + steps.to_int_clamped(0, partial_count - 1))
}

fn drag_slide(held: Grip, to: Point) {
  slide = workshop.horn.slide else return
  moved = ((to - held.from) / held.scale).along(F64(slide.axis)).round().to_int_clamped(-1000, 1000)
  player.move_slide(held.slide_out + moved)
}

pub fn release(event: PointerEvent) {
  if @grip?.pointer != event.id { return }
  workshop.finish_sketch()
  let_go()
}

pub fn interrupt(event: PointerEvent) {
  if @grip?.pointer == event.id { let_go() }
}

pub fn leave() { @hovered = :sky }

// Abandons whatever is being drawn.
pub fn let_go() {
  @grip = none
  @hovered = :sky
  breath.rest(:mouthpiece)
  workshop.drop_unfinished()
}

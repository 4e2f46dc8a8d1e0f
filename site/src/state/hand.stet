// What the pointer is doing in the picture.
import widgets/toasts
import ../rules/horn { most_valves }
import ../rules/layout { Layout, Part, picture_width }
import ../rules/point { Point }
import ../rules/sketch { Sketch }
import ./workshop

// How near a press has to be, in pixels.
const mouse_reach = 5.0
const finger_reach = 10.0

// Only one pointer works the picture at a time, so a second finger can't spoil a stroke.
data Grip { pointer: Int, part: Part, from: Point }

var grip: Grip? = none
var hovered = Part.sky

pub live layout = Layout.of(workshop.horn, 0)

// The part that's held, or else the one that the pointer is over.
pub live part = @grip?.part else @hovered

fn point_of(event: PointerEvent) -> Point {
  Point { x: event.x, y: event.y } * (picture_width / event.width)
}

fn part_under(event: PointerEvent) -> Part {
  pixels = if event.touch { finger_reach } else { mouse_reach }
  @layout.part_at(point_of(event), pixels * picture_width / event.width)
}

pub fn press(event: PointerEvent) {
  if event.button != 0 or @grip is not none { return }
  (pressed, from) = (part_under(event), point_of(event))
  @grip = Grip { pointer: event.id, part: pressed, from }
  match pressed {
    :sky => workshop.begin_sketch(Sketch.new_horn(workshop.horn, from))
    :bell => workshop.begin_sketch(Sketch.longer(workshop.horn, from))
    :tube(_) if workshop.horn.valves.size == most_valves =>
      toasts.show("A horn has room for three valves. Remove one to draw another.")
    :tube(at) => workshop.begin_sketch(Sketch.detour(workshop.horn, @layout, at))
    else => {}
  }
}

pub fn move(event: PointerEvent) {
  held = @grip else {
    @hovered = part_under(event)
    return
  }

  if held.pointer == event.id { workshop.follow(point_of(event)) }
}

pub fn release(event: PointerEvent) {
  if @grip?.pointer != event.id { return }
  workshop.finish_sketch()
  let_go()
}

pub fn interrupt(event: PointerEvent) {
  if @grip?.pointer == event.id { let_go() }
}

pub fn leave() { @hovered = :sky }

// Abandons whatever is being drawn.
pub fn let_go() {
  @grip = none
  @hovered = :sky
  workshop.drop_unfinished()
}

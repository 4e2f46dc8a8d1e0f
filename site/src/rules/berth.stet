// Where the page puts a valve of its own, and the loop that it bends for it.
import ./frame { Frame }
import ./horn { Horn, shortest_detour }
import ./layout { Layout, Station, cup_room_radius, handle_radius, picture_height, picture_width }
import ./pipe { Heading, Pipe, sharpest_turn }
import ./point { Point }

// In steps, so a loop is from 80 to 1,000 mm long.
pub const longest_loop = 200
pub type LoopSteps = Int where shortest_detour <= it <= longest_loop

// In millimeters, between a casing and any other part, or a loop and the picture's edge.
const elbow_room = 8.0

// A loop like a running track, which hangs from one of its ends along `heading`. It's closed to
// within a step or two, which the casing hides.
pub fn track(steps: LoopSteps, heading: Heading) -> Pipe {
  claim result.steps() == steps

  start = Pipe(heading.floor_mod(360) - 90)
  if steps < 20 {
    return start.then(steps - 1, (steps - 1) * min(sharpest_turn, 360 / steps))
  }

  corner = min(steps / 4, 5 + steps / 24)
  side = steps / 2 - 2 * corner
  out = start.then(corner, 90).then(side).then(corner, 90).then(steps % 2)
  out.then(corner, 90).then(side).then(corner - 1, 90 - 90 / corner)
}

data Disc { at: Point, radius: F64 }

fn Disc.touches(self, other: Disc) -> Bool { @at.distance_to(other.at) < @radius + other.radius }
fn disc_of(station: Station) -> Disc { Disc { at: station.at, radius: station.width / 2.0 } }
fn cup_of(layout: Layout) -> Disc { Disc { at: layout.cup(), radius: cup_room_radius } }

// What a new valve has to fit among, with the slide in. Its casing never touches `parts`. Its loop
// may have to cross those, or `loops` or `tube`, and that's their order of importance.
type Room { layout: Layout, frame: Frame, parts: List<Disc>, loops: List<Disc>, tube: List<Disc> }

fn Room.of(horn: Horn) -> Room {
  layout = Layout.of(horn, 0)
  var parts = layout.tube[layout.bell_start..].map(disc_of)
  parts.push(cup_of(layout))
  parts += layout.detours.map(it => Disc { at: it[0].at, radius: it[0].casing_radius() })

  // The slide takes up all the room that it moves through.
  if (horn.slide, layout.handle()) is (some(slide), some(handle)) {
    moving = every_other(layout.tube[slide.start()..slide.end() + 1])
      + [Disc { at: handle, radius: handle_radius }]
    for slide_out in 0..=slide.travel() by 10 {
      offset = Point.toward(F64(slide.axis)) * F64(slide_out)
      parts += moving.map(disc => Disc { ..disc, at: disc.at + offset })
    }
  }

  (loops, tube) = (layout.detours.flat_map(it => every_other(it)), every_other(layout.tube))
  Room { frame: Frame.around(layout), layout, parts, loops, tube }
}

fn every_other(stations: [Station]) -> List<Disc> {
  List.filled_by(stations.size.ceil_div(2), i => disc_of(stations[2 * i]))
}

fn Room.holds(self, disc: Disc) -> Bool {
  (at, reach) = (@frame.to_picture(disc.at), disc.radius * @frame.scale)
  reach <= at.x <= picture_width - reach and reach <= at.y <= picture_height - reach
}

// `shape` is a loop's points, from its valve.
fn Room.holds_loop(self, station: Station, shape: [Point], spare: F64) -> Bool {
  shape.all(point => @holds(Disc { at: station.at + point, radius: station.width / 2.0 + spare }))
}

// Whether a loop of any length could hang this way, in the picture and clear of the mouthpiece.
// None is over 100 mm wide or 460 long, and each lies within the `longest`.
fn Room.holds_any_loop(self, station: Station, heading: Heading, longest: [Point]) -> Bool {
  (cup, tip) = (cup_of(@layout), station.at + Point.toward(F64(heading)) * 460.0)
  cup.at.distance_to_line(station.at, tip) > 50.0 + station.width / 2.0 + cup.radius
    and @holds_loop(station, longest, elbow_room)
}

fn Room.crowding(self, disc: Disc) -> F64 {
  if @parts.any(it => it.touches(disc)) { return 10.0 }
  if @loops.any(it => it.touches(disc)) { return 4.0 }

  // On a phone, the count of cows covers this much of the top right corner.
  shown = @frame.to_picture(disc.at)
  if shown.x + disc.radius > 330.0 and shown.y - disc.radius < 70.0 { return 2.0 }
  if @tube.any(it => it.touches(disc)) or not @holds(disc) { 1.0 } else { 0.0 }
}

// A loop looks best if it crosses nothing, and hangs square to the tube. This is none if it would
// leave the picture, or cover the mouthpiece and take its presses.
fn Room.ugliness(self, station: Station, steps: LoopSteps, heading: Heading) -> F64? {
  shape = track(steps, heading).points(Point {})
  cup = cup_of(@layout)
  is_on_cup =
    shape.any(it => cup.touches(Disc { at: station.at + it, radius: station.width / 2.0 }))
  if is_on_cup or not @holds_loop(station, shape, 0.0) { return none }
  radius = station.width / 2.0 + elbow_room
  crossings = shape.chunks(3).list().sum(it => @crowding(Disc { at: station.at + it[0], radius }))
  crossings + 8.0 * Point.toward(F64(heading)).along(station.heading).abs()
}

const all_round: List<Heading> = List.filled_by(24, i => 15 * i)

fn square_to(station: Station) -> List<Heading> {
  heading = station.heading.round().to_int_clamped(-900_000, 900_000)
  [heading + 90, heading - 90]
}

// The step of the tube where a valve would look best, of those that are clear and have room for
// the longest loop. This is none if there's no such place.
pub fn find_berth(horn: Horn) -> Size? {
  room = Room.of(horn)
  longest = all_round.map(heading => (heading, track(longest_loop, heading).points(Point {})))
  clear = List.filled_by(horn.bell_start(), at => Size(at)).filter(at => {
    station = room.layout.tube[at]
    casing = Disc { at: station.at, radius: station.casing_radius() + elbow_room }
    room.holds(Disc { ..casing, radius: station.casing_radius() })
      and not room.parts.any(part => part.touches(casing))
      and longest.any(((heading, shape)) => room.holds_any_loop(station, heading, shape))
  })

  // A few dozen of them are enough to choose from.
  clear.chunks(1 + clear.size / 40).list().map(it => it[0]).min_by(at => room.drawbacks(at))
}

// As in a real horn, the best place is about a third of the way along, where the tube is slim.
fn Room.drawbacks(self, at: Size) -> F64 {
  station = @layout.tube[at]
  loop_looks = square_to(station).filter_map(it => @ugliness(station, 120, it)).min() else 30.0
  casing_looks = @crowding(Disc { at: station.at, radius: station.casing_radius() + elbow_room })
  loop_looks + 5.0 * casing_looks + 12.0 * (F64(at) / F64(@layout.tube.size) - 0.33).abs()
}

// The loop for a place that `find_berth` gave.
pub fn loop_for(horn: Horn, at: Size, steps: LoopSteps) -> Pipe {
  claim result.steps() == steps

  room = Room.of(horn)
  station = room.layout.tube[at]
  choices = (square_to(station) + all_round).filter_map(heading => {
    room.ugliness(station, steps, heading).map(ugliness => (ugliness, heading))
  })

  (_, heading) = choices.min_by(it => it.0) else panic("a shorter loop fits where the longest does")
  track(steps, heading)
}

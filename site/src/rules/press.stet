// Which part of a horn a press is on.
import ./layout {
  Layout, Station, brace_width, cup_press_radius, handle_radius, least_casing_radius,
}
import ./pieces { bell_pieces }
import ./point { Point }

// `tube` has the number of a station, and `valve` that of a valve, from 0. A valve includes its
// loop, and `slide` is the handle and the fittings.
pub type Part = sky | mouthpiece | valve(Size) | slide | bell | tube(Size)

// What a press can land on. The slide's `fittings` are its brace, and the steel tubes that show
// when it's out. `mouth_sky` is the sky around the bell's mouth, where a miss would replace the
// horn.
type Target = handle | casing | detour | cup | bell | tube | fittings | mouth_sky

// How far a press may miss its target: not at all, by the pointer's reach, or by that reach so long
// as the bell isn't nearer.
type Leeway = exact | reach | reach_unless_bell

// The first row that a press fits wins. A target has a second row if a near miss on it ranks lower.
table Rank    | target: Target | leeway: Leeway {
  on_handle   | :handle        | :exact
  by_casing   | :casing        | :reach
  on_detour   | :detour        | :exact
  by_cup      | :cup           | :reach
  by_handle   | :handle        | :reach
  on_bell     | :bell          | :exact
  on_tube     | :tube          | :exact
  by_tube     | :tube          | :reach_unless_bell
  by_fittings | :fittings      | :reach_unless_bell
  by_detour   | :detour        | :reach_unless_bell
  by_bell     | :bell          | :reach
  by_mouth    | :mouth_sky     | :reach
}

// What's at a point, or within `reach` of it.
pub fn part_at(layout: Layout, point: Point, reach: F64) -> Part {
  var press = Press { layout, point }
  for rank in Rank.all {
    margin = match rank.leeway {
      :exact => 0.0
      :reach => reach
      :reach_unless_bell => min(reach, press.distance_to_bell())
    }

    if press.part_of(rank.target, margin) is some(part) { return part }
  }

  :sky
}

// The bell is slow to measure, so `to_bell` is none until a row needs it.
type Press { layout: read Layout, point: Point, to_bell: F64? = none }

// The part that a target belongs to, if the press is within `margin` of it.
fn Press.part_of(edit self, target: Target, margin: F64) -> Part? {
  match target {
    :handle => if @is_near(try @layout.handle(), handle_radius + margin) { return :slide }
    :casing => return :valve(try @nearest_casing(margin))
    :detour => return :valve(try @layout.detours.find_last_where(it => @touches(it, margin)))
    :cup => if @is_near(@layout.cup(), cup_press_radius + margin) { return :mouthpiece }
    :bell => if @distance_to_bell() <= margin { return :bell }
    :tube => return :tube(try @station_on_top(margin))
    :fittings => if @touches_fittings(margin) { return :slide }
    :mouth_sky => if @touches(@layout.tube[@layout.bell_start..], margin) { return :bell }
  }

  none
}

fn Press.is_near(self, place: Point, distance: F64) -> Bool {
  place.distance_to(@point) <= distance
}

fn Press.is_on(self, station: Station, margin: F64) -> Bool {
  @is_near(station.at, station.width / 2.0 + margin)
}

fn Press.touches(self, tubing: [Station], margin: F64) -> Bool {
  tubing.any(station => @is_on(station, margin))
}

// A casing takes presses as if it were the smallest, even where it's drawn larger.
fn Press.nearest_casing(self, margin: F64) -> Size? {
  distances = @layout.detours.map(detour => detour[0].at.distance_to(@point))
  nearest = try distances.min()
  if nearest <= least_casing_radius + margin { distances.find(nearest) } else { none }
}

// The nearest station before the bell. Where the tube crosses itself, it's on the later run.
fn Press.station_on_top(self, margin: F64) -> Size? {
  tube = @layout.tube[..@layout.bell_start]
  var i = try tube.find_last_where(station => @is_on(station, margin))
  while i > 0 and tube[i - 1].at.distance_to(@point) < tube[i].at.distance_to(@point) { i -= 1 }
  i
}

fn Press.touches_fittings(self, margin: F64) -> Bool {
  (some(slide), some((from, to))) = (@layout.slide, @layout.brace()) else return false
  is_on_steel = [@layout.tube[slide.start()], @layout.tube[slide.end()]].any(end => {
    @point.distance_to_line(@layout.pushed_in(end).at, end.at) <= end.width / 2.0 + margin
  })

  is_on_steel or @point.distance_to_line(from, to) <= brace_width / 2.0 + margin
}

// This goes by the bell as it's drawn, even where it folds over itself on a tight bend.
fn Press.distance_to_bell(edit self) -> F64 {
  if @to_bell is some(known) { return known }
  var nearest = @point.distance_to_shape(mouth_outline(@layout.bell()))
  for piece in bell_pieces(@layout) {
    nearest = min(nearest, @point.distance_to_shape(piece_outline(piece)))
  }

  @to_bell = nearest
  nearest
}

fn mouth_outline(bell: Station) -> List<Point> {
  (depth, radius) = bell.rim()
  List.filled_by(72, i => {
    around = Point.toward(5.0 * F64(i))
    bell.beside(depth * around.x, radius * around.y)
  })
}

fn piece_outline(piece: [Station]) -> List<Point> {
  left = piece.map(it => it.beside(0.0, -it.width / 2.0))
  right = piece.map(it => it.beside(0.0, it.width / 2.0))
  left + right.reversed()
}

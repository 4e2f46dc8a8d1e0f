// Horns for generated tests, which reach every length, flare and place for a valve or a slide.
import ./flare { Flare }
import ./horn { Fingering, Horn, TubeSteps }
import ./pipe { Pipe }
import ./point { Point }

pub type DetourSteps = Int where 19 <= it <= 1000
pub type Percent = Int where 0 <= it < 84
pub type Loops = List<(Percent, DetourSteps)> where it.size <= 3

// `hairpin` and the first of each of `loops` are places along the tube.
pub data Plan { steps: TubeSteps, flare: Flare, hairpin: Percent?, loops: Loops }

pub fn straight(steps: Int) -> Pipe { Pipe(0).then(steps - 1) }
pub fn ring(steps: Int) -> Pipe { Pipe(0).then(steps - 1, 360) }

pub fn Plan.horn(self) -> Horn {
  var tube = straight(@steps)
  if @hairpin is some(place) {
    before = 14 + (@steps - 40) * place / 100
    tube = straight(before).then(10, 180).then(@steps - before - 10)
  }

  var horn = Horn.of(Point {}, tube, flare: @flare) else panic("the tube doesn't fit")
  for (place, steps) in @loops {
    if not horn.add_valve(@steps * place / 100, ring(steps)) { panic("the valve doesn't fit") }
  }

  horn
}

pub fn every_fingering(slide: Size) -> List<Fingering> {
  List.filled_by(8, i => Fingering { valves: [i % 2 == 1, i / 2 % 2 == 1, i >= 4], slide })
}

// The corners of an SVG path that's made of straight lines.
pub fn points_of(path: Str) -> List<Point> {
  path[1..].split('L').list().map(place => {
    (x, y) = place.cut(' ')
    Point { x: x.to_float() else panic("no x"), y: y?.to_float() else panic("no y") }
  })
}

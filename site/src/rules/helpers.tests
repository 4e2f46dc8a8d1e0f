// What the tests of the rules share: generated horns and strokes, and the slow models.
import ./chart { columns_of }
import ./flare { Flare }
import ./horn { Fingering, Horn, TubeSteps }
import ./pipe { Pipe }
import ./point { Point }
import ./sketch { Sketch }
import ./tunes { Tune }

pub type DetourSteps = Int where 19 <= it <= 1000
pub type Percent = Int where 0 <= it < 84
pub type Loops = List<(Percent, DetourSteps)> where it.size <= 3

// A horn of any length and flare, with a valve or a slide anywhere. `hairpin` and the first of each
// of `loops` are places along the tube.
pub data Plan { steps: TubeSteps, flare: Flare, hairpin: Percent?, loops: Loops }

pub fn straight(steps: Int) -> Pipe { Pipe(0).then(steps - 1) }
pub fn ring(steps: Int) -> Pipe { Pipe(0).then(steps - 1, 360) }

pub fn Plan.horn(self) -> Horn {
  var tube = straight(@steps)
  if @hairpin is some(place) {
    before = 14 + (@steps - 40) * place / 100
    tube = straight(before).then(10, 180).then(@steps - before - 10)
  }

  var horn = Horn.of(Point {}, tube, flare: @flare) else panic("the tube doesn't fit")
  for (place, steps) in @loops {
    if not horn.add_valve(@steps * place / 100, ring(steps)) { panic("the valve doesn't fit") }
  }

  horn
}

pub fn every_fingering(slide: Size) -> List<Fingering> {
  List.filled_by(8, i => Fingering { valves: [i % 2 == 1, i / 2 % 2 == 1, i >= 4], slide })
}

// The places that a pen goes through, which may be outside the picture.
pub type Place = Int where -100 <= it <= 1100
pub type Stroke = List<(Place, Place)> where it.size <= 24

pub fn pen_places(stroke: [(Place, Place)]) -> List<Point> {
  stroke.map(((x, y)) => Point { x: F64(x), y: F64(y) })
}

pub fn followed(take begun: Sketch, stroke: [(Place, Place)]) -> Sketch {
  var sketch = begun
  for place in pen_places(stroke) { sketch.follow(place) }
  sketch
}

// The corners of an SVG path that's made of straight lines.
pub fn points_of(path: Str) -> List<Point> {
  path[1..].split('L').list().map(place => {
    (x, y) = place.cut(' ')
    Point { x: x.to_float() else panic("no x"), y: y?.to_float() else panic("no y") }
  })
}

// A way to play a note, and its rank among the ways, where less is better. The slide in comes
// first, then the fewest cents off, the least slide and the chart's leftmost.
pub data Tried { fingering: Fingering, partial: Int, cents: Int, rank: (Bool, Int, Int, Int) }

// The slow model: it reads the chart at every millimeter of the slide, and keeps each key's best.
pub fn try_every_way(horn: Horn) -> Map<Int, Tried> {
  var best = Map<Int, Tried>()
  for slide in 0..=(horn.slide?.travel() else 0) {
    for place, column in columns_of(horn, slide) {
      for i, pitch in column.pitches {
        if pitch.cents < -30 or pitch.cents > 30 { continue }
        rank = (slide > 0, pitch.cents.abs(), slide, place)
        if best.get(pitch.key) is some(known) and known.rank <= rank { continue }
        fingering = Fingering { valves: column.valves, slide }
        best[pitch.key] = Tried { fingering, partial: i + 1, cents: pitch.cents, rank }
      }
    }
  }

  best
}

// The slow model of a fit. It gives the move, the keys that are missing, and the cents off.
pub fn try_every_move(ways: Map<Int, Tried>, tune: Tune) -> (Int, List<Int>, Int) {
  var written = List<Int>()
  for (key, _) in tune.notes() {
    if not written.has(key) { written.push(key) }
  }

  move = List.filled_by(301, i => i - 150).min_by(move => {
    missing = written.count(key => not ways.has(key + move))
    sliding = written.count(key => (ways.get(key + move)?.fingering.slide else 0) > 0)
    (missing, sliding, move.abs(), move > 0)
  }) else panic("there are moves")

  keys = written.map(key => key + move).sorted()
  (
    move,
    keys.filter(key => not ways.has(key)),
    keys.sum(key => (ways.get(key)?.cents else 0).abs()),
  )
}

// Ready-made horns. They're bent by numbers and not by hand, but keep the same rules as any other.
import ./horn { Horn }
import ./pipe { Heading, Pipe }
import ./point { Point }

pub table Sample | label: Str {
  curly          | "Curly"
  hunting_horn   | "Hunting horn"
  trumpet        | "Trumpet"
  trombone       | "Trombone"
}

pub fn Sample.horn(self) -> Horn {
  match self {
    :curly => curly()
    :hunting_horn => hunting_horn()
    :trumpet => trumpet()
    :trombone => trombone()
  }
}

fn curly() -> Horn {
  curl = Pipe(-6).then(22, 6).then(116, -360).then(28, 4)
  hairpin = curl.then(16, -94).then(28).then(21, 180).then(28)
  tube = hairpin.then(30, -90).then(12).then(58, -130).then(62, -170).then(42, -70).then(42, -28)
  with_valves(Point { x: 90.0, y: 345.0 }, tube, [(158, crook(90, 20))])
}

fn hunting_horn() -> Horn {
  coils = Pipe(4).then(56, -4).then(210, -360).then(175, -360).then(140, -360)
  with_valves(Point { x: 150.0, y: 395.0 }, coils.then(54, -18).then(38, -12), [])
}

fn trumpet() -> Horn {
  tube = Pipe(0).then(129).then(24, 180).then(106).then(48, 180).then(143)
  valves: List<(Size, Pipe)> = [(252, crook(90, 16)), (236, crook(90, 2)), (220, crook(90, 34))]
  with_valves(Point { x: 90.0, y: 185.0 }, tube, valves)
}

fn trombone() -> Horn {
  tube = Pipe(0).then(99).then(24, -180).then(112).then(44, 180).then(99)
  with_valves(Point { x: 190.0, y: 380.0 }, tube, [])
}

// A detour like a paper clip, which sets off along `heading` and has sides of `side` steps.
fn crook(heading: Heading, side: Int) -> Pipe {
  Pipe(heading + 30).then(4).then(3, -30).then(side).then(13, -180).then(side).then(3, -30).then(4)
}

fn with_valves(mouthpiece: Point, tube: Pipe, valves: [(Size, Pipe)]) -> Horn {
  var horn = Horn.of(mouthpiece, tube) else panic("a sample's tube is too short or too long")
  for (at, detour) in valves {
    if not horn.add_valve(at, detour) { panic("a sample's valve doesn't fit") }
  }

  horn
}

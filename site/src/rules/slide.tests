import ./bender { Bender }
import ./pipe { Heading }
import ./point { Point }

// Two straight legs with a bend between, and a curl at the end for the bell.
fn hairpin(leg: Int, bend: Int, degrees: Int, heading: Heading = 0) -> Pipe {
  Pipe(heading).then(leg - 1).then(bend, degrees).then(leg).then(40, 200)
}

test "a hairpin is a slide, whichever way it points and turns" (heading: i16, is_clockwise: Bool) {
  swing = if is_clockwise { 180 } else { -180 }
  slide = find_slide(hairpin(50, 20, swing, heading)) else panic("there's no slide")
  expect slide.travel() == 250 and slide.swing == swing and slide.axis == heading
}

test "a straight tube, a coil, a corner, a V and an S have no slide" {
  expect find_slide(Pipe(0).then(300)) is none
  expect find_slide(Pipe(0).then(400, 1200)) is none
  expect find_slide(hairpin(50, 20, 90)) is none
  expect find_slide(hairpin(50, 20, 168)) is none
  expect find_slide(Pipe(0).then(50).then(10, 90).then(10, -90).then(80)) is none
}

test "legs that are too short, or meet in a loop or a long way round, aren't a slide" {
  expect find_slide(hairpin(14, 20, 180)) is not none
  expect find_slide(hairpin(9, 20, 180)) is none
  expect find_slide(hairpin(50, 40, 540)) is none
  expect find_slide(hairpin(50, 90, 180)) is none
}

test "opposite stretches that aren't side by side aren't a slide" {
  expect find_slide(Pipe(0).then(15).then(2, 40).then(40, 20).then(7, 120).then(14).then(40, 400))
    is none
}

test "a hairpin in the bell isn't a slide" {
  expect find_slide(Pipe(0).then(600, 2000).then(30).then(20, 180).then(30)) is none
}

test "of two hairpins, the longer is the slide" {
  tube = Pipe(0)
    .then(20)
    .then(20, 180)
    .then(20)
    .then(30, -90)
    .then(50)
    .then(20, 180)
    .then(50)
    .then(60, 200)
  expect find_slide(tube)?.travel() == 250
}

test "a slide has the longest legs that its hairpin has room for" {
  for leg in 14..=60 {
    expected = [14, 18, 22, 28, 34, 42, 50].filter(size => size <= leg).max()
    expect find_slide(hairpin(leg, 9, 180))?.travel() == expected.map(size => 5 * size)
  }
}

test "a hairpin from a shaky hand is a slide" {
  var bender = Bender(Point { x: 100.0, y: 100.0 }, 1000)
  for x in 110..400 by 12 {
    bender.follow(Point { x: F64(x), y: 100.0 + 4.0 * (F64(x) / 19.0).sin() })
  }

  bender.follow(Point { x: 430.0, y: 135.0 })
  for x in reverse 0..400 by 12 {
    bender.follow(Point { x: F64(x), y: 180.0 - F64(x) / 20.0 + 3.0 * (F64(x) / 13.0).sin() })
  }

  expect find_slide(bender.open_pipe() else panic("there's no pipe")) is not none
}

// A rule that refused everything would be proved too.
test "a hairpin that's drawn square or pointed, narrow or wide, is a slide" {
  for gap in 40..=120 by 10 {
    for point in [0.0, 0.25, 0.5] {
      var bender = Bender(Point {}, 1000)
      for x in 10..=300 by 10 { bender.follow(Point { x: F64(x), y: (F64(x) / 17.0).sin() }) }
      bender.follow(Point { x: 300.0 + F64(gap) * point, y: F64(gap) / 2.0 })
      for x in reverse -100..=300 by 10 {
        bender.follow(Point { x: F64(x), y: F64(gap) + (F64(x) / 23.0).sin() })
      }

      expect find_slide(bender.open_pipe() else panic("there's no pipe"))?.travel() == 250
    }
  }
}

type Steps = Int where 9 <= it <= 60

table Piece   | degrees: Int {
  straight    | 0
  drift       | 14
  left_corner | -90
  right_bend  | 180
  left_bend   | -180
  open_bend   | 165
}

// This goes by the points that are drawn, where the rule goes mostly by headings.
fn legs_keep_their_distance(pieces: [(Steps, Piece, Steps)]) -> Bool {
  var tube = Pipe(0)
  for (leg, piece, bend) in pieces { tube = tube.then(leg).then(bend, piece.degrees) }
  slide = find_slide(tube) else return true
  points = tube.points(Point {})
  gap = points[slide.bend_start].distance_to(points[slide.bend_end])
  every i in 0..=slide.leg {
    here = points[slide.bend_start - i].distance_to(points[slide.bend_end + i])
    here >= 12.0 and (here - gap).abs() <= 8.0 + F64(i * step_length) * 0.2
  }
}

test "a slide's legs keep their distance from each other" (pieces: List<(Steps, Piece, Steps)>) {
  expect legs_keep_their_distance(pieces)
}

test "stretches that spread apart aren't legs, even if they close in again further on" {
  expect legs_keep_their_distance([
    (9, :drift, 9), (26, :open_bend, 9), (25, :drift, 9), (9, :open_bend, 15),
  ])
}

// A straight tube follows, so that the hairpin isn't in the bell.
fn with_bend(pieces: [(Int, Int)]) -> Pipe {
  var tube = Pipe(0).then(13)
  for (steps, degrees) in pieces { tube = tube.then(steps, degrees) }
  tube.then(14).then(9, -90).then(40, -200)
}

test "a bend may be square or bulge like a keyhole" {
  expect find_slide(with_bend([(5, 90), (20, 0), (5, 90)])) is not none
  expect find_slide(with_bend([(3, -45), (27, 270), (3, -45)])) is not none
}

test "a bend that loops round and back isn't a slide's" {
  expect find_slide(with_bend([(18, 360), (2, 0), (9, -180)]))?.swing != 180
  expect find_slide(with_bend([(27, 540), (18, -360)]))?.swing != 180
}

test "a bend that zigzags isn't a slide's" {
  expect find_slide(with_bend([(9, 180), (9, -180), (9, 180)])) is none
}

test "a bend that crosses itself isn't a slide's, however little it turns back" {
  way_in = [(3, 45), (4, 0), (3, -60), (12, 0)]
  way_out = [(12, 0), (3, -60), (4, 0), (3, 45)]
  expect find_slide(with_bend(way_in + [(11, 210)] + way_out)) is none
}

test "legs that are apart at both ends, but touch in the middle, are only a slide up to there" {
  out = Pipe(8).then(21).then(1, -16).then(13).then(1, 8).then(13)
  tube = out.then(9, 180).then(13).then(1, 8).then(13).then(1, -16).then(21).then(60, -400)
  expect 70 <= (find_slide(tube)?.travel() else 0) <= 110
}

import ./bender { Bender }
import ./pipe { Heading }

// Two straight legs with a bend between, and a curl at the end for the bell.
fn hairpin(leg: Int, bend: Int, degrees: Int, heading: Heading = 0) -> Pipe {
  Pipe(heading).then(leg - 1).then(bend, degrees).then(leg).then(40, 200)
}

test "a hairpin is a slide, whichever way it points and turns" (heading: i16, is_clockwise: Bool) {
  swing = if is_clockwise { 180 } else { -180 }
  slide = find_slide(hairpin(50, 20, swing, heading)) else panic("there's no slide")
  expect slide.travel() == 250 and slide.swing == swing and slide.axis == heading
}

test "a straight tube, a coil, a corner, a V and an S have no slide" {
  expect find_slide(Pipe(0).then(300)) is none
  expect find_slide(Pipe(0).then(400, 1200)) is none
  expect find_slide(hairpin(50, 20, 90)) is none
  expect find_slide(hairpin(50, 20, 168)) is none
  expect find_slide(Pipe(0).then(50).then(10, 90).then(10, -90).then(80)) is none
}

test "legs that are too short, or meet in a loop or a long way round, aren't a slide" {
  expect find_slide(hairpin(14, 20, 180)) is not none
  expect find_slide(hairpin(9, 20, 180)) is none
  expect find_slide(hairpin(50, 40, 540)) is none
  expect find_slide(hairpin(50, 90, 180)) is none
}

test "opposite stretches that aren't side by side aren't a slide" {
  expect find_slide(Pipe(0).then(15).then(2, 40).then(40, 20).then(7, 120).then(14).then(40, 400))
    is none
}

test "a hairpin in the bell isn't a slide" {
  expect find_slide(Pipe(0).then(600, 2000).then(30).then(20, 180).then(30)) is none
}

test "of two hairpins, the longer is the slide" {
  tube = Pipe(0)
    .then(20)
    .then(20, 180)
    .then(20)
    .then(30, -90)
    .then(50)
    .then(20, 180)
    .then(50)
    .then(60, 200)
  expect find_slide(tube)?.travel() == 250
}

test "a hairpin from a shaky hand is a slide" {
  var bender = Bender(Point { x: 100.0, y: 100.0 }, 1000)
  for x in 110..400 by 12 {
    bender.follow(Point { x: F64(x), y: 100.0 + 4.0 * (F64(x) / 19.0).sin() })
  }

  bender.follow(Point { x: 430.0, y: 135.0 })
  for x in reverse 0..400 by 12 {
    bender.follow(Point { x: F64(x), y: 180.0 - F64(x) / 20.0 + 3.0 * (F64(x) / 13.0).sin() })
  }

  expect find_slide(bender.open_pipe() else panic("there's no pipe")) is not none
}

type Steps = Int where 9 <= it <= 60

table Piece   | degrees: Int {
  straight    | 0
  drift       | 14
  left_corner | -90
  right_bend  | 180
  left_bend   | -180
  open_bend   | 165
}

// This goes by the points that are drawn, where the rule goes mostly by headings.
fn legs_keep_their_distance(pieces: [(Steps, Piece, Steps)]) -> Bool {
  var tube = Pipe(0)
  for (leg, piece, bend) in pieces { tube = tube.then(leg).then(bend, piece.degrees) }
  slide = find_slide(tube) else return true
  points = tube.points(Point {})
  gap = points[slide.bend_start].distance_to(points[slide.bend_end])
  every i in 0..=slide.leg {
    here = points[slide.bend_start - i].distance_to(points[slide.bend_end + i])
    here >= 12.0 and (here - gap).abs() <= 8.0 + F64(i * step_length) * 0.2
  }
}

test "a slide's legs keep their distance from each other" (pieces: List<(Steps, Piece, Steps)>) {
  expect legs_keep_their_distance(pieces)
}

test "stretches that spread apart aren't legs, even if they close in again further on" {
  expect legs_keep_their_distance([
    (9, :drift, 9), (26, :open_bend, 9), (25, :drift, 9), (9, :open_bend, 15),
  ])
}

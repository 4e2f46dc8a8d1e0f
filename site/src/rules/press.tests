// Presses that two parts could take. views/tubing.tests compares presses with what's drawn.
import ./helpers { ring, straight }
import ./horn { Horn }

// The tube runs along the x axis to 800. Its cup is at -28. Its valve is at 100, and has a loop of
// 75 mm across that hangs below.
fn pressed(x: F64, y: F64, reach: F64) -> Part {
  var horn = Horn.of(Point {}, straight(160)) else panic("the tube doesn't fit")
  expect horn.add_valve(20, ring(48))
  part_at(Layout.of(horn, 0), Point { x, y }, reach)
}

test "a near miss on a casing or the cup comes before the tube that's under the press" {
  expect pressed(75.0, 0.0, 5.0) == :tube(15) and pressed(75.0, 0.0, 6.0) == :valve(0)
  expect pressed(5.0, 0.0, 10.0) == :tube(1) and pressed(5.0, 0.0, 11.0) == :mouthpiece
}

test "a press on a loop comes before the tube, but a near miss on both goes to the tube" {
  expect pressed(141.0, 38.0, 40.0) == :valve(0) and pressed(165.0, 30.0, 30.0) is :tube(_)
  expect pressed(165.0, 40.0, 20.0) == :valve(0) and pressed(165.0, 40.0, 0.0) == :sky
}

test "the sky around the bell's mouth pulls it, as far out as the mouth is wide" {
  expect pressed(860.0, 0.0, 0.0) == :bell and pressed(865.0, 0.0, 0.0) == :sky
}

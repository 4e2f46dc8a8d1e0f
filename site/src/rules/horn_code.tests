import ./layout { Layout }
import ./samples { Sample }
import ./sketch { Sketch }

type Place = Int where -100 <= it <= 1100
type Stroke = List<(Place, Place)> where it.size <= 6

fn followed(take sketch: Sketch, stroke: Stroke) -> Horn? {
  var moving = sketch
  for (x, y) in stroke { moving.follow(Point { x: F64(x), y: F64(y) }) }
  moving.horn()
}

test "each sample reads back the same" (sample: Sample) {
  expect decode(encode(sample.horn())) == sample.horn()
}

test "whatever is drawn reads back the same" (tube: Stroke, detour: Stroke, more: Stroke, at: u8) {
  var horn =
    followed(Sketch.new_horn(Sample.curly.horn(), Point { x: 400.4, y: 299.7 }), tube) else return
  horn = followed(Sketch.detour(horn, Layout.of(horn, 0), Int(at) / 4), detour) else horn
  horn = followed(Sketch.longer(horn, Point {}), more) else horn
  expect decode(encode(horn)) == horn
}

const straight = "100.50.80.0." + "0".repeat(99)
const ring = "~10.0." + "t".repeat(17)

test "text that isn't a horn that could be drawn is refused" {
  expect decode(straight + ring.repeat(3))?.valves.size == 3
  for text in [
    "",
    straight[..60],
    straight + "!",
    straight + "0".repeat(2301),
    straight.replace("100.", "5000."),
    straight.replace(".80.", ".101."),
    straight.replace(".0.", ".9223372036854775807."),
    straight + ring.repeat(4),
    straight + ring.replace("~10", "~95"),
    straight + ring.replace("~10", "~-1"),
    straight + ring.replace("t", "0"),
  ] {
    expect decode(text) is none
  }
}

import ./helpers { Plan, Stroke, followed }
import ./horn { SlideChoice }
import ./layout { Layout }
import ./samples { Sample }
import ./sketch { Sketch }
import ./slide { find_slide }

test "each sample reads back the same from its text" (sample: Sample) {
  expect decode(encode(sample.horn())) == sample.horn()
}

test "whatever is drawn reads back the same from its text" (
  tube: Stroke,
  detour: Stroke,
  more: Stroke,
  at: u8,
) {
  begun = Sketch.new_horn(Sample.curly.horn(), Point { x: 400.4, y: 299.7 })
  var horn = followed(begun, tube).horn() else return
  horn = followed(Sketch.detour(horn, Layout.of(horn, 0), Int(at) / 4), detour).horn() else horn
  horn = followed(Sketch.longer(horn, Point {}, 0), more).horn() else horn
  expect decode(encode(horn)) == horn
}

test "a horn whose bell was pulled reads back the same" (
  sample: Sample,
  pulls: List<(u8, SlideChoice)>,
) {
  var horn = sample.horn()
  for (steps, choice) in pulls {
    horn.lengthen_to(horn.tube.then(Int(steps), Int(steps)), choice)
    _ = horn.add_valve(Size(steps), Pipe(0).then(17, 340))
  }

  expect decode(encode(horn)) == horn
}

test "a link gives its horn when it's whole, and none when any part is missing" (
  plan: Plan,
  pulled_by: u8,
  gap: u16,
) {
  var horn = plan.horn()
  horn.lengthen_to(horn.tube.then(Int(pulled_by)), :keep_slide)
  link = to_link(horn)
  expect from_link(link) == horn
  for size in 0..link.size { expect from_link(link[..size]) is none }
  lost = Int(gap) % link.size
  expect from_link(link[..lost] + link[lost + 1..]) is none
}

const straight = "100.50.80.0." + "0".repeat(99)
const ring = "~10.0." + "t".repeat(17)
const with_slide = straight + "t".repeat(9) + "0".repeat(90)

test "text that isn't a horn that could be drawn is refused" {
  expect decode(straight + ring.repeat(3))?.valves.size == 3
  expect decode(with_slide + ".000" + ring + ".80")?.tube.steps() == 202
  for text in [
    "",
    straight[..60],
    straight + "!",
    straight + "0".repeat(2301),
    straight.replace("100.", "5000."),
    straight.replace(".80.", ".101."),
    straight.replace(".0.", ".9223372036854775807."),
    straight + ring.repeat(4),
    straight + ring.replace("~10", "~95"),
    straight + ring.replace("~10", "~-1"),
    straight + ring.replace("t", "0"),
    straight + ".000",
    with_slide + ".0.0",
    with_slide + "." + "0".repeat(2301),
    straight + ring + ".79",
    straight + ring + ".2401",
    straight + ring.replace("~10", "~85") + ".200",
    straight + ring + ".90.90",
    straight + ring.replace("~10", "~70") + ".80",
  ] {
    expect decode(text) is none
  }
}

test "a link has its size, though an older one without it still opens" {
  horn = decode(straight) else panic("there's no horn")
  expect to_link(horn) == "n111_" + straight and from_link(straight) == horn
}

test "a horn that got its slide from a pull of the bell reads back the same" (leg: u8, more: u8) {
  var horn = decode(straight) else panic("there's no horn")
  horn.lengthen_to(
    horn.tube.then(20, 180).then(Int(leg)).then(12, -180).then(Int(more)),
    :best_slide,
  )
  expect decode(encode(horn)) == horn
}

type Few = Int where 1 <= it <= 60

type Edit =
  | trim(steps: Few)
  | pull(steps: Few, choice: SlideChoice)
  | hairpin(bend: Few, leg: Few, choice: SlideChoice)
  | add_valve(at: u8)
  | remove_valve

type Edits = List<Edit> where it.size <= 12

fn make(edit horn: Horn, change: Edit) {
  match change {
    :trim(steps) => _ = horn.trim(steps)
    :pull(steps, choice) => horn.lengthen_to(horn.tube.then(steps, steps), choice)
    :hairpin(bend, leg, choice) =>
      horn.lengthen_to(horn.tube.then(leg).then(8 + bend, 180).then(2 * leg), choice)
    :add_valve(at) => _ = horn.add_valve(horn.tube.steps() * Int(at) / 256, Pipe(0).then(17, 340))
    :remove_valve => horn.remove_valve(0)
  }
}

test "a horn reads back the same all through any trims, pulls and valves" (
  plan: Plan,
  edits: Edits,
) {
  var horn = plan.horn()
  for change in edits {
    make(edit horn, change)
    expect decode(encode(horn)) == horn
  }
}

test "each sample reads back the same, however far it's trimmed" (sample: Sample) {
  var horn = sample.horn()
  while horn.trim(20) is none or horn.trim(2) is none { expect decode(encode(horn)) == horn }
}

test "a slide reads back though the tube that it was found in now has a better hairpin" {
  start = Pipe(0).then(19).then(20, 180).then(20).then(30, -90)
  var horn = Horn.of(Point {}, start.then(200, 400)) else panic("there's no horn")
  found = copy horn.slide
  expect horn.trim(200) is none
  horn.lengthen_to(start.then(50).then(20, 180).then(each(129, 130, 131)), :keep_slide)
  expect horn.slide == found and find_slide(horn.tube)?.leg == 50
  expect decode(encode(horn)) == horn
}

test "a horn that was never trimmed has the text that it always had" {
  for text in [straight + ring, with_slide + ring, with_slide + ".000" + ring + ".80"] {
    expect decode(text).map(horn => encode(horn)) == text
  }
}

test "a slide that's written out has to keep the rule for slides" {
  expect decode(with_slide + ".100.109.50.0.180.300")?.slide?.tube_steps == 300
  for numbers in [
    ".100.109.50.0.180",
    ".100.109.50.0.180.300.0",
    ".100.109.50.0.180.2401",
    ".100.109.50.0.180.180",
    ".100.109.49.0.180.300",
    ".100.109.50.30.180.300",
    ".100.109.50.0.-180.300",
    ".60.69.50.0.180.300",
    ".10.109.50.0.180.300",
    ".109.100.50.0.180.300",
    ".100.9223372036854775807.50.0.180.300",
  ] {
    expect decode(with_slide + numbers) is none
  }

  // The hairpin would be in this tube's bell.
  expect decode(with_slide[..with_slide.size - 20] + ".100.109.50.0.180.300") is none
}

fn field_count(horn: Horn) -> Int { encode(horn).split('.').list().size }

test "a slide is written out once a trim cuts into its tube, until a better one is found" {
  short_slide = Pipe(0).then(19).then(20, 180).then(20).then(30, -90).then(200, 400)
  var horn = Horn.of(Point {}, short_slide) else panic("there's no horn")
  horn.lengthen_to(horn.tube.then(20), :best_slide)
  expect horn.trim(20) is none and field_count(horn) == 5
  expect horn.trim(2) is none and field_count(horn) == 11
  horn.lengthen_to(horn.tube.then(20), :best_slide)
  expect field_count(horn) == 11
  horn.lengthen_to(horn.tube.then(50).then(20, 180).then(200), :best_slide)
  expect horn.slide?.travel() == 250 and field_count(horn) == 6
}

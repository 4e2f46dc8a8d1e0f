// How the horn moves over and shrinks to keep its slide in the picture.
import test_tabs { BrowserTab, css, open_tab }
import ./helpers { corners, draw, draw_straight_horn, middle_of, number_in, start_stroke, text_of }
import ./rules/point { Point }

with test_tabs

// The browser rounds its boxes a little.
fn is_in_picture(tab: BrowserTab, selector: Str) -> Bool {
  found = corners(tab, selector)
  not found.is_empty() and found.all(it => -0.1 < it.x < 1000.1 and -0.1 < it.y < 680.1)
}

fn place(point: Point) -> (Int, Int) {
  (point.x.round().to_int_clamped(-2000, 2000), point.y.round().to_int_clamped(-2000, 2000))
}

fn drag_from(tab: BrowserTab, selector: Str, offset: Point) {
  from = middle_of(tab, selector)
  draw(tab, [place(from), place(from + offset)])
}

const handle = ".brace circle"

// Each hairpin's first leg goes from `start` toward an edge, and ends 100 mm short of it.
table Edge | degrees: F64 | start: Point                 | leg: F64 {
  right    | 0.0          | Point { x: 300.0, y: 100.0 } | 600.0
  bottom   | 90.0         | Point { x: 500.0, y: 200.0 } | 380.0
  left     | 180.0        | Point { x: 700.0, y: 400.0 } | 600.0
  top      | 270.0        | Point { x: 300.0, y: 480.0 } | 380.0
}

fn draw_hairpin(tab: BrowserTab, edge: Edge) {
  (along, across) = (Point.toward(edge.degrees), Point.toward(edge.degrees + 90.0))
  center = edge.start + along * edge.leg + across * 40.0
  bend = List.filled_by(13, i => center + Point.toward(edge.degrees + 15.0 * F64(i - 6)) * 40.0)
  draw(tab, ([edge.start] + bend + [edge.start + across * 80.0 - along * 100.0]).map(place))
}

test "a slide that's dragged toward an edge stays in the picture, and can be dragged back" {
  set_time_limit(120s)
  edge = each(Edge.all)
  tab = open_tab("/")
  draw_straight_horn(tab)
  draw_hairpin(tab, edge)
  (length, drawn) = (number_in(tab, ".length"), corners(tab, ".mouthpiece, .bell, {handle}"))

  // The window ends too soon on the left for this to be one drag.
  for _ in 0..2 { drag_from(tab, handle, Point.toward(edge.degrees) * 130.0) }
  expect number_in(tab, ".length") == length + 500.0
  expect is_in_picture(tab, ".metal-silver, {handle}, .mouthpiece, .bell")
  drag_from(tab, handle, Point.toward(edge.degrees) * -255.0)
  expect text_of(tab, ".slide-out") == "0 mm out"
  expect corners(tab, ".mouthpiece, .bell, {handle}") == drawn
}

// A link to a hairpin from the middle of the picture, with a valve on its way out.
fn hairpin_link(degrees: Int, steps: Int) -> Text {
  tube = "0".repeat(steps) + "j".repeat(18) + "0".repeat(steps + 30)
  "/#horn=500.340.80.{degrees}.{tube}~6.{degrees - 90}.{"K".repeat(35)}"
}

// The longest of these is out of the picture even with its slide in.
test "wherever a slide points, it's in the picture, and each part answers where it's shown" {
  set_time_limit(120s)
  (width, height) = each((1280, 800), (360, 740))
  first = each(-180, -135)
  tab = open_tab("/")
  tab.resize(width, height)
  tab.set_frame_rate(4)
  for degrees in first..180 by 90 {
    tab.visit(hairpin_link(degrees, if degrees % 180 == 0 { 150 } else { 60 }))
    for slide_out in ["0", "250"] {
      tab.type("Slide", slide_out)
      expect is_in_picture(tab, ".metal-silver, {handle}")
    }

    drag_from(tab, ".casing", Point {})
    expect tab.count(css(".casing.down")) == 1
    drag_from(tab, ".casing", Point {})
    start_stroke(tab, [place(middle_of(tab, ".mouthpiece"))])
    expect text_of(tab, ".sounding") == tab.texts(css(".note"))[0]
    tab.pointer_up()
    drag_from(tab, handle, Point.toward(F64(degrees)) * -255.0)
    expect text_of(tab, ".slide-out") == "0 mm out"
  }
}

test "a loop and the bell follow the pen while the horn is shrunk, and stay in the picture after" {
  set_time_limit(120s)
  tab = open_tab("/")
  draw_hairpin(tab, :right)
  tab.type("Slide", "250")
  (x, y) = place(middle_of(tab, ".mouthpiece"))
  start_stroke(tab, [(x + 150, y), (x + 150, 400), (x + 400, 400)])
  expect middle_of(tab, ".casing").distance_to(Point { x: F64(x + 150), y: F64(y) }) < 4.0

  // The loop is about 16 mm wide.
  expect (corners(tab, ".detour .band-edge").map(it => it.y).max() else 0.0).is_near(408.0, 4.0)
  tab.pointer_up()

  start_stroke(tab, [place(middle_of(tab, ".bell")), (40, 600), (960, 600)])
  expect middle_of(tab, ".bell").distance_to(Point { x: 960.0, y: 600.0 }) < 4.0
  tab.pointer_up()
  tab.type("Slide", "0")
  expect is_in_picture(tab, ".mouthpiece, .bell")
}

test "a new horn is where the pen drew it, though the old one had moved over" {
  tab = open_tab("/")
  draw_hairpin(tab, :right)
  tab.type("Slide", "250")
  start_stroke(tab, [(100, 500), (900, 500)])
  expect place(middle_of(tab, ".bell")) == (900, 500)
  tab.pointer_up()
  expect place(middle_of(tab, ".bell")) == (900, 500)
}

// A clip has no box on the page, so this follows its corners through the horn's own transform.
fn corners_of_clip(tab: BrowserTab) -> List<(Int, Int)> {
  [x, y, width, height] = ["x", "y", "width", "height"].map(name => {
    tab.attribute(css("#picture rect"), name)?.to_float() else panic("the clip has no {name}")
  }) else panic("there are four")

  framing = tab.attribute(css(".horn"), "transform") else panic("the horn has no transform")
  numbers =
    framing.replace("(", " ").replace(")", " ").words().list().filter_map(it => it.to_float())
  [Point { x, y }, Point { x: x + width, y: y + height }].map(corner => {
    place(corner * numbers[2] + Point { x: numbers[0], y: numbers[1] })
  })
}

test "the rings of sound are cut off at the picture's edges, even when the horn has been shrunk" {
  tab = open_tab("/")
  if each(true, false) { tab.click("Trumpet") } else { draw_hairpin(tab, :right) }
  tab.type("Slide", "250")
  tab.key_down("p")
  expect tab.count(css(`[clip-path="url(#picture)"] .waves path`)) == 7
  expect corners_of_clip(tab) == [(0, 0), (1000, 680)]
}

// What's in front, where parts of the picture overlap.
import test_tabs { BrowserTab, css, open_tab, wait }
import ./helpers { draw, draw_straight_horn, easel, middle_of, number_in, point_on, text_of }
import ./rules/helpers as horns { points_of }
import ./rules/point { Point }

with test_tabs

fn click_on(tab: BrowserTab, selector: Str, place: Point) {
  point_on(tab, selector, place)
  tab.pointer_down()
  tab.pointer_up()
}

// The places that the air goes through, in a loop or a tube that hasn't been moved.
fn way_through(tab: BrowserTab, selector: Str) -> List<Point> {
  pieces = tab.count(css("{selector} .air"))
  List
    .filled_by(pieces, i => tab.attribute(css("{selector} > :nth-child({i + 1}) .air"), "d"))
    .flat_map(path => points_of(path else panic("a piece has no path")))
}

test "a loop's way back along the tube is in front of it, and presses the valve" {
  tab = open_tab("/")
  draw_straight_horn(tab)
  draw(tab, [(100, 200), (900, 200)])
  draw(tab, [(250, 200), (250, 80), (550, 80), (550, 200)])
  click_on(tab, ".detour", Point { x: 400.0, y: 200.0 })
  expect text_of(tab, ".casing.down") == "1" and text_of(tab, ".length") == "1,600 mm"

  way = way_through(tab, ".detour")
  var shown = 0.0
  for i in 1..way.size { shown += way[i - 1].distance_to(way[i]) }
  expect shown.is_near(800.0, 0.5) and number_in(tab, ".adds") == 800.0
}

// The trombone's mouthpiece is at (162, 380), and its bell at (620, 164).
test "a loop is in front all the way round, whichever part of the horn it's let go on" {
  set_time_limit(120s)
  end = each((150, 380), (800, 380), (620, 164), (53, 234))
  tab = open_tab("/")
  tab.click("Trombone")
  tab.type("Slide", "200")
  draw(tab, [(300, 380), (300, 500), (end.0, 500), end])
  way = way_through(tab, ".detour")
  for i in 0..way.size by 6 {
    is_under_casing = way[i].distance_to(way[0]) < 21.0
    if not is_under_casing { point_on(tab, ".detour", way[i]) }
  }

  expect way.size > 100
}

// It fails if anything else is on top there.
fn drag_handle_by(tab: BrowserTab, millimeters: F64) {
  handle = middle_of(tab, ".brace circle")
  point_on(tab, ".brace", handle)
  tab.pointer_down()
  tab.point_at(easel(), handle.x + millimeters, handle.y)
  tab.pointer_up()
}

// The handle is at (475, 68).
test "a slide's handle is in front of a valve or a bell that's drawn over it" {
  tab = open_tab("/")
  draw(tab, [(100, 50), (600, 50), (600, 85), (100, 85)])
  draw(tab, each([(440, 50), (440, 68), (700, 68)], [(100, 85), (100, 250), (475, 250), (475, 60)]))
  drag_handle_by(tab, 100.0)
  expect text_of(tab, ".slide-out") == "100 mm out"
}

fn is_clear_of_tally(tab: BrowserTab) -> Bool {
  (a, b) = (tab.bounding_box(css(".brace circle")), tab.bounding_box(css(".tally")))
  a.x + a.width < b.x or b.x + b.width < a.x or a.y + a.height < b.y or b.y + b.height < a.y
}

test "the count of cows doesn't hide a slide's handle on a phone" {
  tab = open_tab("/")
  tab.resize(360, 740)
  draw(tab, [(100, 33), (900, 33), (900, 75), (100, 75)])
  expect is_clear_of_tally(tab)
}

test "the count of cows doesn't hide a slide's handle in any window, however far out it is" {
  set_time_limit(120s)
  tab = open_tab("/")
  draw(tab, [(100, 33), (620, 33), (620, 70), (100, 70)])
  for slide_out in 0..=250 by 125 {
    tab.type("Slide", "{slide_out}")
    for (width, height) in [(1280, 800), (320, 640), (620, 400)] {
      tab.resize(width, height)
      expect is_clear_of_tally(tab)
    }
  }

  tab.click("Trombone")
  expect tab.bounding_box(css(".tally")).y == tab.bounding_box(easel()).y + 4.0
}

test "the E is in front of the Trumpet's third loop, which still takes a click there" {
  set_time_limit(120s)
  tab = open_tab("/")
  tab.set_frame_rate(4)
  tab.click("Trumpet")

  // That's a C sharp, which is nobody's note.
  tab.key_down("q")
  wait(8s)
  tab.key_up("q")
  letter = middle_of(tab, ".wish.cow-elsie text")
  expect text_of(tab, ".easel ~ svg .wish.cow-elsie") == "E"
  expect (letter.x - middle_of(tab, ".cow.cow-elsie .ground").x).abs() < 1.0
  click_on(tab, ".detour ~ .detour ~ .detour", letter)
  expect text_of(tab, ".casing.down") == "3"
}

test "a stroke can begin on a cow's letter" {
  tab = open_tab("/")
  tab.click("Trumpet")
  Point { x, y } = middle_of(tab, ".wish.cow-bella text")
  tab.point_at(easel(), x, y)
  tab.pointer_down()
  tab.point_at(easel(), x - 600.0, y)
  tab.pointer_up()
  expect text_of(tab, ".length") == "600 mm"
}

// The handle is at (480, 462), where Elsie's letter is while she grazes.
test "a cow's letter doesn't hide a slide's handle" {
  tab = open_tab("/")
  draw_straight_horn(tab)
  draw(tab, [(130, 444), (630, 444), (630, 480), (130, 480)])
  handle = tab.bounding_box(css(".brace"))
  expect handle.overlaps(tab.bounding_box(css(".wish.cow-elsie text")))
  expect tab.bounding_box(css(".front > :last-child use")) == handle
  drag_handle_by(tab, 100.0)
  expect text_of(tab, ".slide-out") == "100 mm out"
  expect tab.bounding_box(css(".front use")) == tab.bounding_box(css(".brace"))
}

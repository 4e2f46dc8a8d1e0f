// Getting a slide, and moving it by its control or its handle.
import test_tabs { css, open_tab }
import ./helpers { corners, draw, easel, middle_of, open_touch_screen, start_stroke, text_of }
import ./rules/point { Point }

with test_tabs

test "a hairpin gets a slide, and a V doesn't" {
  tab = open_tab("/")
  draw(tab, [(100, 50), (600, 50), (600, 120), (100, 120)])
  expect tab.count(css(".brace")) == 1
  draw(tab, [(100, 300), (600, 400), (100, 500)])
  expect tab.count(css(".brace")) == 0
}

test "the slide adds twice as much as it's out, and is offered only where there is one" {
  tab = open_tab("/")
  tab.click("Trombone")
  tab.type("Slide", "120")
  expect text_of(tab, ".length") == "2,135 mm" and text_of(tab, ".slide-out") == "120 mm out"
  tab.click("Hunting horn")
  expect tab.is_visible("Needs a straight hairpin.") and tab.count(css("[aria-label=Slide]")) == 0
  tab.click("Trombone")
  expect text_of(tab, ".length") == "1,895 mm"
}

test "the slide follows a drag along its legs, as far as its ends" {
  tab = open_tab("/")
  tab.click("Trombone")
  start_stroke(tab, [(570, 342), (650, 250)])
  expect text_of(tab, ".slide-out") == "80 mm out"
  tab.point_at(easel(), 990.0, 342.0)
  expect text_of(tab, ".slide-out") == "250 mm out"
  tab.point_at(easel(), 100.0, 342.0)
  expect text_of(tab, ".slide-out") == "0 mm out"
}

test "the slide is drawn as far out as it's set, with steel tubes across the gap" {
  tab = open_tab("/")
  tab.click("Trombone")
  before = middle_of(tab, ".brace")
  tab.type("Slide", "120")
  expect (middle_of(tab, ".brace").x - before.x).is_near(120.0, 1.0)
  gaps = corners(tab, ".metal-steel .band-edge").chunks(2).list().map(it => it[1].x - it[0].x)
  expect gaps.size == 2 and gaps.all(gap => gap.is_near(120.0, 1.0))
}

test "a drag from the slide's steel tubes moves the slide, and doesn't start a new horn" {
  tab = open_tab("/")
  tab.click("Trombone")
  tab.type("Slide", "250")
  draw(tab, [(560, 380), (560, 600), (200, 600), (460, 400)])
  expect text_of(tab, ".length") == "2,195 mm" and text_of(tab, ".slide-out") == "150 mm out"
}

test "a slide that begins at the mouthpiece leaves the mouthpiece behind" {
  tab = open_tab("/")
  draw(tab, [(300, 100), (493, 100), (493, 170), (60, 170)])
  tab.type("Slide", "170")
  expect text_of(tab, ".slide-out") == "170 mm out"
  expect tab.attribute(css(".mouthpiece"), "transform") == "translate(300 100) rotate(0)"
}

test "a drag from the slide's silver tubing adds a valve, and leaves the slide in" {
  tab = open_tab("/")
  tab.click("Trombone")
  draw(tab, [(650, 380), (650, 540), (710, 540)])
  expect text_of(tab, ".adds") == "+360 mm" and text_of(tab, ".slide-out") == "0 mm out"
  tab.type("Slide", "100")
  tab.click("Valve 1")
  expect text_of(tab, ".length") == "2,455 mm"
}

test "a canceled drag of the slide's handle leaves it where it was dragged" {
  tab = open_touch_screen(390, 844)
  tab.click("Trombone")
  Point { x, y } = middle_of(tab, ".brace circle")
  tab.finger_down(easel(), x, y)
  tab.finger_move(easel(), x + 100.0, y)
  tab.cancel_touch()
  expect text_of(tab, ".slide-out") == "100 mm out" and text_of(tab, ".length") == "2,095 mm"
}

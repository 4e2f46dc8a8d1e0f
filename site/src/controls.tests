import test_tabs { css, open_tab }
import ./helpers {
  Change, choose_two_valves, corners, draw, draw_straight_horn, easel, make, middle_of, number_in,
  start_stroke, text_of,
}

with test_tabs

// The trumpet has 2,255 mm of tube, and loops of 60, 32 and 96 steps of 5 mm.
test "each valve adds what its button says, by a click or a held key" {
  tab = open_tab("/")
  tab.click("Trumpet")
  expect text_of(tab, ".adds") == "+300 mm | +160 mm | +480 mm"
  tab.click("Valve 1")
  expect text_of(tab, ".length") == "2,555 mm" and text_of(tab, ".casing.down") == "1"
  tab.key_down("3")
  expect text_of(tab, ".length") == "3,035 mm" and text_of(tab, ".casing.down") == "1 | 3"
  tab.key_up("3")
  tab.click("Valve 1")
  expect text_of(tab, ".length") == "2,255 mm" and tab.count(css(".casing.down")) == 0
}

test "a drawn loop that crosses the tube adds its whole length, when its casing is pressed" {
  tab = open_tab("/")
  draw_straight_horn(tab)
  draw(tab, [(100, 300), (900, 300)])

  // That's a rectangle of 1,200 mm, less a little for each rounded corner. It closes by itself.
  draw(tab, [(200, 300), (200, 500), (400, 500), (400, 100), (200, 100)])
  detour = number_in(tab, ".adds")
  expect 1140.0 < detour <= 1200.0 and text_of(tab, ".length") == "800 mm"
  draw(tab, [(200, 300)])
  expect number_in(tab, ".length") == 800.0 + detour and tab.count(css(".casing")) == 1
}

test "a valve that the horn doesn't have does nothing" {
  tab = open_tab("/")
  tab.key_down("2")
  expect text_of(tab, ".length") == "2,530 mm"
}

test "removing a valve that's down doesn't leave the next one down, and Undo brings it back" {
  tab = open_tab("/")
  tab.click("Trumpet")
  tab.click("Valve 1")
  tab.click("Remove valve 1")
  expect text_of(tab, ".adds") == "+160 mm | +480 mm" and text_of(tab, ".length") == "2,255 mm"
  tab.press("ctrl+z")
  expect text_of(tab, ".adds") == "+300 mm | +160 mm | +480 mm"
  tab.press("ctrl+shift+z")
  expect text_of(tab, ".adds") == "+160 mm | +480 mm"
}

test "the slide adds twice its pull, and is offered only where there is one" {
  tab = open_tab("/")
  tab.click("Trombone")
  tab.type("Slide", "120")
  expect text_of(tab, ".length") == "2,135 mm" and text_of(tab, ".slide-out") == "120 mm out"
  tab.click("Hunting horn")
  expect tab.is_visible("Needs a straight hairpin.") and tab.count(css("[aria-label=Slide]")) == 0
  tab.click("Trombone")
  expect text_of(tab, ".length") == "1,895 mm"
}

test "the slide follows a drag along its legs, as far as its ends" {
  tab = open_tab("/")
  tab.click("Trombone")
  start_stroke(tab, [(570, 342), (650, 250)])
  expect text_of(tab, ".slide-out") == "80 mm out"
  tab.point_at(easel(), 990.0, 342.0)
  expect text_of(tab, ".slide-out") == "250 mm out"
  tab.point_at(easel(), 100.0, 342.0)
  expect text_of(tab, ".slide-out") == "0 mm out"
}

test "the flare widens the bell, and can be undone" {
  tab = open_tab("/")
  expect text_of(tab, ".bell-width") == "120 mm bell"
  tab.type("Flare", "0")
  expect text_of(tab, ".bell-width") == "12 mm bell" and tab.attribute(css(".rim"), "ry") == "10"
  tab.click("Undo")
  expect text_of(tab, ".bell-width") == "120 mm bell" and tab.value("Flare") == "80"
}

test "Escape abandons a stroke" {
  tab = open_tab("/")
  start_stroke(tab, [(100, 50), (900, 50)])
  tab.press("escape")
  tab.point_at(easel(), 900.0, 300.0)
  tab.pointer_up()
  expect text_of(tab, ".length") == "2,530 mm" and tab.is_disabled("Undo")
  draw_straight_horn(tab)
  expect text_of(tab, ".length") == "800 mm"
}

test "the slide is drawn further out by its pull, with steel tubes across the gap" {
  tab = open_tab("/")
  tab.click("Trombone")
  before = middle_of(tab, ".brace")
  tab.type("Slide", "120")
  expect (middle_of(tab, ".brace").x - before.x).is_near(120.0, 1.0)
  gaps = corners(tab, ".metal-steel .band-edge").chunks(2).list().map(it => it[1].x - it[0].x)
  expect gaps.size == 2 and gaps.all(gap => gap.is_near(120.0, 1.0))
}

test "a valve whose key is held comes up when the tab is left" {
  tab = open_tab("/")
  tab.key_down("1")
  expect text_of(tab, ".length") == "2,870 mm"
  tab.hide()
  tab.show()
  expect text_of(tab, ".length") == "2,530 mm"
}

test "Undo gets a drawing back after the flare is swept to and fro with the arrow keys" {
  set_time_limit(120s)
  tab = open_tab("/")
  draw_straight_horn(tab)
  tab.click("Trombone")
  tab.focus("Flare")
  for _ in 0..60 { tab.press("left") }
  for _ in 0..45 { tab.press("right") }
  expect tab.value("Flare") == "65"
  tab.click("Undo")
  tab.click("Undo")
  expect text_of(tab, ".length") == "800 mm"
}

test "each change is one step of Undo and of Redo" {
  set_time_limit(120s)
  tab = open_tab("/")
  choose_two_valves(tab)
  before = tab.stored(:local, "horn")
  make(tab, each(Change.all))
  after = tab.stored(:local, "horn")
  tab.click("Undo")
  expect after != before and tab.stored(:local, "horn") == before
  tab.click("Redo")
  expect tab.stored(:local, "horn") == after and tab.is_disabled("Redo")
}

test "a change of flare takes back no other step, and one that ends where it began is no step" {
  tab = open_tab("/")
  tab.type("Flare", "70")
  tab.click("Trombone")
  for flare in ["20", "80"] { tab.type("Flare", flare) }
  tab.click("Undo")
  expect text_of(tab, ".length") == "2,530 mm" and tab.value("Flare") == "70"

  tab.type("Flare", "10")
  tab.click("Undo")
  expect tab.value("Flare") == "70"
  tab.click("Undo")
  expect tab.value("Flare") == "80" and tab.is_disabled("Undo")
}

test "a drag from the slide's steel tubes moves the slide, and doesn't start a new horn" {
  tab = open_tab("/")
  tab.click("Trombone")
  tab.type("Slide", "250")
  draw(tab, [(560, 380), (560, 600), (200, 600), (460, 400)])
  expect text_of(tab, ".length") == "2,195 mm" and text_of(tab, ".slide-out") == "150 mm out"
}

test "a drag from a valve's loop presses the valve, and doesn't start a new horn" {
  tab = open_tab("/")
  tab.click("Trumpet")
  draw(tab, [(430, 400), (900, 600)])
  expect text_of(tab, ".length") == "2,735 mm" and text_of(tab, ".casing.down") == "3"
}

test "a slide that begins at the mouthpiece leaves the mouthpiece behind" {
  tab = open_tab("/")
  draw(tab, [(300, 100), (493, 100), (493, 170), (60, 170)])
  tab.type("Slide", "170")
  expect text_of(tab, ".slide-out") == "170 mm out"
  expect tab.attribute(css(".mouthpiece"), "transform") == "translate(300 100) rotate(0)"
}

// Adding, pressing and removing valves.
import test_tabs { css, open_tab }
import ./helpers {
  draw, draw_straight_horn, easel, number_in, point_at_note, start_stroke, text_of,
}

with test_tabs

test "a loop that's pulled from the tube is a valve, and there's room for three" {
  tab = open_tab("/")
  draw_straight_horn(tab)
  for x in [200, 350, 500] { draw(tab, [(x, 60), (x, 200), (x + 60, 200)]) }
  expect tab.texts(css(".casing")) == ["1", "2", "3"] and text_of(tab, ".length") == "800 mm"
  expect tab.attribute(css(".casing.valve-2"), "transform") == "translate(350 60) rotate(0)"

  draw(tab, [(650, 60), (650, 600)])
  expect tab.count(css(".casing")) == 3 and text_of(tab, ".length") == "800 mm"
  expect tab.is_visible("A horn has room for three valves. Remove one to draw another.")
}

test "a loop that has used all the brass is kept, wherever it's let go" {
  tab = open_tab("/")
  draw(tab, [(40, 40), (600, 40)])
  start_stroke(tab, [
    (80, 40), (80, 640), (200, 640), (200, 100), (130, 100), (130, 600), (50, 600), (50, 80),
    (500, 80), (40, 60),
  ])

  expect text_of(tab, ".hint") == "That's all the brass there is. Let go to keep it."
  detour = number_in(tab, ".adds")
  tab.point_at(easel(), 970.0, 650.0)
  tab.pointer_up()
  expect tab.count(css(".casing")) == 1 and number_in(tab, ".adds") == detour
}

// The trumpet has 2,255 mm of tube, and loops of 60, 32 and 96 steps of 5 mm.
test "each valve adds what its button says, by a click or a held key" {
  tab = open_tab("/")
  tab.click("Trumpet")
  expect text_of(tab, ".adds") == "+300 mm | +160 mm | +480 mm"
  tab.click("Valve 1")
  expect text_of(tab, ".length") == "2,555 mm" and text_of(tab, ".casing.down") == "1"
  tab.key_down("3")
  expect text_of(tab, ".length") == "3,035 mm" and text_of(tab, ".casing.down") == "1 | 3"
  tab.key_up("3")
  tab.click("Valve 1")
  expect text_of(tab, ".length") == "2,255 mm" and tab.count(css(".casing.down")) == 0
}

test "a drawn loop that crosses the tube adds its whole length, when its casing is pressed" {
  tab = open_tab("/")
  draw_straight_horn(tab)
  draw(tab, [(100, 300), (900, 300)])

  // That's a rectangle of 1,200 mm, less a little for each rounded corner. It closes by itself.
  draw(tab, [(200, 300), (200, 500), (400, 500), (400, 100), (200, 100)])
  detour = number_in(tab, ".adds")
  expect 1140.0 < detour <= 1200.0 and text_of(tab, ".length") == "800 mm"
  draw(tab, [(200, 300)])
  expect number_in(tab, ".length") == 800.0 + detour and tab.count(css(".casing")) == 1
}

test "a drag from a valve's loop presses the valve, and doesn't start a new horn" {
  tab = open_tab("/")
  tab.click("Trumpet")
  draw(tab, [(430, 400), (900, 600)])
  expect text_of(tab, ".length") == "2,735 mm" and text_of(tab, ".casing.down") == "3"
}

test "a valve that the horn doesn't have does nothing" {
  tab = open_tab("/")
  tab.key_down("2")
  expect text_of(tab, ".length") == "2,530 mm"
}

test "a valve whose key is held comes up when the tab is left" {
  tab = open_tab("/")
  tab.key_down("1")
  expect text_of(tab, ".length") == "2,870 mm"
  tab.hide()
  tab.show()
  expect text_of(tab, ".length") == "2,530 mm"
}

test "removing a valve that's down doesn't leave the next one down, and Undo brings it back" {
  tab = open_tab("/")
  tab.click("Trumpet")
  tab.click("Valve 1")
  tab.click("Remove valve 1")
  expect text_of(tab, ".adds") == "+160 mm | +480 mm" and text_of(tab, ".length") == "2,255 mm"
  tab.press("ctrl+z")
  expect text_of(tab, ".adds") == "+300 mm | +160 mm | +480 mm"
  tab.press("ctrl+shift+z")
  expect text_of(tab, ".adds") == "+160 mm | +480 mm"
}

test "a valve that the chart pressed stays down for the keys, until it's clicked" {
  tab = open_tab("/")
  point_at_note(tab, 1, 4)
  tab.pointer_down()
  expect text_of(tab, ".playing") == "B♭3"
  tab.pointer_up()
  tab.key_down("e")
  expect text_of(tab, ".playing") == "F3" and text_of(tab, ".length") == "2,870 mm"
  tab.key_up("e")
  tab.click("Valve 1")
  tab.key_down("e")
  expect text_of(tab, ".playing") == "G3" and text_of(tab, ".length") == "2,530 mm"
}

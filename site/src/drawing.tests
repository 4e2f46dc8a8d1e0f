// Drawing a new horn.
import test_tabs { css, open_tab }
import ./helpers { draw, draw_straight_horn, easel, number_in, start_stroke, text_of }

with test_tabs

test "a stroke becomes a horn of its length, with its mouthpiece and bell at its ends" {
  tab = open_tab("/")
  draw_straight_horn(tab)
  expect text_of(tab, ".length") == "800 mm"
  expect tab.attribute(css(".mouthpiece"), "transform") == "translate(100 60) rotate(0)"
  expect tab.attribute(css(".bell"), "transform") == "translate(900 60) rotate(0)"
  expect tab.count(css(".casing")) == 0 and tab.count(css(".brace")) == 0
}

test "a stroke that crosses itself is one tube of its whole length, with no valve" {
  tab = open_tab("/")

  // That's 1,900 mm, less a little for each of its three rounded corners.
  draw(tab, [(100, 500), (700, 500), (700, 100), (300, 100), (300, 600)])
  expect 1850.0 < number_in(tab, ".length") <= 1900.0
  expect tab.count(css(".casing")) == 0 and tab.count(css(".brace")) == 0
}

test "a click or a short stroke keeps the old horn, and says why" {
  tab = open_tab("/")
  start_stroke(tab, [(100, 50), (400, 50)])
  expect tab.count(css(".first-line")) == 1
  tab.pointer_up()
  expect text_of(tab, ".length") == "2,530 mm" and tab.is_disabled("Undo")
  expect tab.count(css(".first-line")) == 0
  expect tab.is_visible("Hold and draw a longer line. A horn needs 40 cm of tube.")
}

test "a scribble stops growing at twelve meters, and says so" {
  tab = open_tab("/")
  start_stroke(tab, List.filled_by(17, i => (50 + 900 * (i % 2), 40 + 35 * i)))
  expect text_of(tab, ".hint") == "That's all the brass there is. Let go to keep it."
  tab.pointer_up()
  expect text_of(tab, ".length") == "12,000 mm"
}

test "Escape abandons a stroke" {
  tab = open_tab("/")
  start_stroke(tab, [(100, 50), (900, 50)])
  tab.press("escape")
  tab.point_at(easel(), 900.0, 300.0)
  tab.pointer_up()
  expect text_of(tab, ".length") == "2,530 mm" and tab.is_disabled("Undo")
  draw_straight_horn(tab)
  expect text_of(tab, ".length") == "800 mm"
}

test "an abandoned stroke lifts the valves and closes the slide, if it was long enough for a horn" {
  tab = open_tab("/")
  tab.click("Valve 1")
  tab.type("Slide", "60")
  for (end, length) in [(300, "2,990 mm"), (900, "2,530 mm")] {
    start_stroke(tab, [(100, 40), (end, 40)])
    tab.press("escape")
    tab.pointer_up()
    expect text_of(tab, ".length") == length
  }

  expect tab.count(css(".casing.down")) == 0 and text_of(tab, ".slide-out") == "0 mm out"
  expect tab.is_disabled("Undo")
}

test "a second finger doesn't spoil a stroke, and an interrupted one is dropped" {
  tab = open_tab("/")
  tab.finger_down(easel(), 100.0, 50.0)
  tab.finger_down(easel(), 100.0, 600.0, finger: 2)
  tab.finger_move(easel(), 700.0, 600.0, finger: 2)
  tab.finger_up(finger: 2)
  tab.finger_move(easel(), 900.0, 50.0)
  expect text_of(tab, ".length") == "800 mm"
  tab.cancel_touch()
  expect text_of(tab, ".length") == "2,530 mm" and tab.is_disabled("Undo")
}

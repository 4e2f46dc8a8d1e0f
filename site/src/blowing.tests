// Blowing by the chart, the mouthpiece and the keys.
import test_tabs { css, open_tab }
import ./helpers { easel, point_at_note, start_stroke, text_of }

with test_tabs

test "moving up the chart jumps from note to note, and letting go stops" {
  tab = open_tab("/")
  point_at_note(tab, 0, 3)
  expect tab.count(css(".playing")) == 0
  tab.pointer_down()
  expect text_of(tab, ".playing") == "G3" and text_of(tab, ".sounding .note-name") == "G3"
  expect text_of(tab, ".detail") == "197.9 Hz 17 cents sharp"
  point_at_note(tab, 0, 5)
  expect text_of(tab, ".playing") == "E4"
  tab.point_at(css(".pad"), 20.0, -40.0)
  expect text_of(tab, ".playing") == "E5"
  tab.pointer_up()
  expect tab.count(css(".playing")) == 0 and tab.count(css(".has-air")) == 0
}

test "moving across the chart presses the valves, and the air takes only their loops" {
  tab = open_tab("/")
  tab.click("Trumpet")
  point_at_note(tab, 0, 4)
  tab.pointer_down()
  expect text_of(tab, ".playing") == "D4" and tab.count(css(".detour.has-air")) == 0
  point_at_note(tab, 2, 4)
  expect text_of(tab, ".playing") == "C4" and text_of(tab, ".casing.down") == "1"
  expect tab.count(css(".detour.has-air")) == 1
  tab.key_down("2")
  expect text_of(tab, ".playing") == "B3" and text_of(tab, ".head.current") == "1 2"
}

test "dragging away from the mouthpiece blows harder" {
  tab = open_tab("/")
  start_stroke(tab, [(62, 348)])
  expect text_of(tab, ".playing") == "B1"
  tab.point_at(easel(), 62.0, 220.0)
  expect text_of(tab, ".playing") == "C4"
  tab.pointer_up()
  expect tab.count(css(".playing")) == 0 and tab.is_disabled("Undo")
}

test "the latest key is heard, and the one before comes back when it's let go" {
  tab = open_tab("/")
  tab.key_down("e")
  tab.key_down("r")
  tab.key_repeat("e")
  expect text_of(tab, ".playing") == "C4"
  tab.key_up("r")
  expect text_of(tab, ".playing") == "G3"
  tab.key_up("e")
  expect tab.count(css(".playing")) == 0
}

test "a note that's held goes on through a change of horn, and stops when the tab is left" {
  tab = open_tab("/")
  tab.click("Valve 1")
  tab.key_down("r")
  tab.click("Trombone")
  expect text_of(tab, ".playing") == "F4"
  tab.hide()
  tab.show()
  expect tab.count(css(".playing")) == 0
}

test "one finger blows while another presses a valve, and an interruption stops the note" {
  tab = open_tab("/")
  pad = tab.bounding_box(css(".pad"))
  tab.finger_down(css(".pad"), 20.0, pad.height * 0.65)
  expect text_of(tab, ".playing") == "C4"
  tab.finger_down(css(".casing"), 15.0, 15.0, finger: 2)
  expect text_of(tab, ".playing") == "B♭3"
  tab.cancel_touch()
  expect tab.count(css(".playing")) == 0
}

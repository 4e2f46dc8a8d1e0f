import test_tabs { css, open_tab, wait }
import ./helpers { draw_straight_horn, easel, point_at_note, start_stroke, text_of }

with test_tabs

// A plain pipe of 800 mm has the odd multiples of 343 / (4 × 0.8) = 107.19 Hz.
test "the chart has a plain pipe's odd harmonics, and a flare raises them" {
  tab = open_tab("/")
  draw_straight_horn(tab)
  tab.type("Flare", "0")
  expect tab.texts(css(".hertz"))[..4] == ["107 Hz", "322 Hz", "536 Hz", "750 Hz"]
  expect tab.texts(css(".note-name"))[..4] == ["A2", "E4", "C5", "F♯5"]
  expect tab.texts(css(".cents"))[..4] == ["−45¢", "−43¢", "+41¢", "+24¢"]
  tab.type("Flare", "80")
  expect tab.texts(css(".note-name"))[1..4] == ["A♭4", "E♭5", "A♭5"]
}

// With no flare, the third note of a tube of L millimeters is 428,750 / L Hz.
test "the chart has a column for each fingering, shortest first, and follows the slide" {
  tab = open_tab("/")
  tab.click("Trumpet")
  tab.type("Flare", "0")
  expect text_of(tab, ".head") == "open | 2 | 1 | 1 2 | 3 | 2 3 | 1 3 | 1 2 3"
  expect text_of(tab, ".column:nth-child(2) .note-name").starts_with("C♯1 | A♭2 | F3")
  expect text_of(tab, ".column:nth-child(8) .note-name").starts_with("A0 | E2 | C3")
  tab.click("Trombone")
  tab.type("Flare", "0")
  tab.type("Slide", "200")
  expect tab.texts(css(".hertz"))[2] == "187 Hz"
}

test "moving up the chart jumps from note to note, and letting go stops" {
  tab = open_tab("/")
  point_at_note(tab, 0, 3)
  expect tab.count(css(".playing")) == 0
  tab.pointer_down()
  expect text_of(tab, ".playing") == "G3" and text_of(tab, ".sounding .note-name") == "G3"
  expect text_of(tab, ".detail") == "197.9 Hz 17 cents sharp"
  point_at_note(tab, 0, 5)
  expect text_of(tab, ".playing") == "E4"
  tab.point_at(css(".pad"), 20.0, -40.0)
  expect text_of(tab, ".playing") == "E5"
  tab.pointer_up()
  expect tab.count(css(".playing")) == 0 and tab.count(css(".has-air")) == 0
}

test "moving across the chart presses the valves, and the air takes only their loops" {
  tab = open_tab("/")
  tab.click("Trumpet")
  point_at_note(tab, 0, 4)
  tab.pointer_down()
  expect text_of(tab, ".playing") == "D4" and tab.count(css(".detour.has-air")) == 0
  point_at_note(tab, 2, 4)
  expect text_of(tab, ".playing") == "C4" and text_of(tab, ".casing.down") == "1"
  expect tab.count(css(".detour.has-air")) == 1
  tab.key_down("2")
  expect text_of(tab, ".playing") == "B3" and text_of(tab, ".head.current") == "1 2"
}

test "dragging away from the mouthpiece blows harder" {
  tab = open_tab("/")
  start_stroke(tab, [(62, 348)])
  expect text_of(tab, ".playing") == "B1"
  tab.point_at(easel(), 62.0, 220.0)
  expect text_of(tab, ".playing") == "C4"
  tab.pointer_up()
  expect tab.count(css(".playing")) == 0 and tab.is_disabled("Undo")
}

test "the latest key is heard, and the one before comes back when it's let go" {
  tab = open_tab("/")
  tab.key_down("e")
  tab.key_down("r")
  tab.key_repeat("e")
  expect text_of(tab, ".playing") == "C4"
  tab.key_up("r")
  expect text_of(tab, ".playing") == "G3"
  tab.key_up("e")
  expect tab.count(css(".playing")) == 0
}

test "a note that's held goes on through a change of horn, and stops when the tab is left" {
  tab = open_tab("/")
  tab.click("Valve 1")
  tab.key_down("r")
  tab.click("Trombone")
  expect text_of(tab, ".playing") == "F4"
  tab.hide()
  tab.show()
  expect tab.count(css(".playing")) == 0
}

test "one finger blows while another presses a valve, and an interruption stops the note" {
  tab = open_tab("/")
  pad = tab.bounding_box(css(".pad"))
  tab.finger_down(css(".pad"), 20.0, pad.height * 0.65)
  expect text_of(tab, ".playing") == "C4"
  tab.finger_down(css(".casing"), 15.0, 15.0, finger: 2)
  expect text_of(tab, ".playing") == "B♭3"
  tab.cancel_touch()
  expect tab.count(css(".playing")) == 0
}

test "the call plays by itself, and can be stopped" {
  tab = open_tab("/")
  tab.set_frame_rate(10)
  tab.click("Play a call")
  expect text_of(tab, ".playing") == "G3"
  wait(500ms)
  expect text_of(tab, ".playing") == "C4"
  tab.click("Stop")
  expect tab.count(css(".playing")) == 0
  tab.click("Play a call")
  wait(6s)
  expect tab.count(css(".playing")) == 0 and tab.is_visible("Play a call")
}

// The keyboard has 5 units for each semitone from C1, and the middle of the first is at 2.5.
test "the keyboard has a dot at each note's pitch, and a needle at the one that's played" {
  tab = open_tab("/")
  expect tab.count(css(".keyboard .ready")) == 10 and tab.count(css(".keyboard .other")) == 10
  draw_straight_horn(tab)
  tab.type("Flare", "0")

  // The lowest note is 45 cents under A2, which is 21 semitones above C1.
  expect tab.attribute(css(".ready:first-of-type"), "cx") == "105.3"
  tab.key_down("q")
  expect tab.attribute(css(".needle"), "x") == "103.3"
}

test "the unrolled horn grows by a valve's loop, where the valve is" {
  tab = open_tab("/")
  tab.click("Trumpet")
  before = tab.bounding_box(css("figure .own"))
  tab.click("Valve 3")
  (after, added) = (tab.bounding_box(css("figure .own")), tab.bounding_box(css("figure .added")))
  per_millimeter = before.width / 2255.0
  expect (after.width / per_millimeter).is_near(2735.0, 5.0)
  expect (added.width / per_millimeter).is_near(480.0, 20.0)
  expect ((added.x - after.x) / per_millimeter).is_near(1100.0, 25.0)
}

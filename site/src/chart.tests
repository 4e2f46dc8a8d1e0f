// How the horn's notes are shown: on the chart, the piano's keyboard and the unrolled horn.
import test_tabs { css, open_tab }
import ./helpers { draw_straight_horn, text_of }

with test_tabs

// A plain pipe of 800 mm has the odd multiples of 343 / (4 × 0.8) = 107.19 Hz.
test "the chart has a plain pipe's odd harmonics, and a flare raises them" {
  tab = open_tab("/")
  draw_straight_horn(tab)
  tab.type("Flare", "0")
  expect tab.texts(css(".hertz"))[..4] == ["107 Hz", "322 Hz", "536 Hz", "750 Hz"]
  expect tab.texts(css(".note-name"))[..4] == ["A2", "E4", "C5", "F♯5"]
  expect tab.texts(css(".cents"))[..4] == ["−45¢", "−43¢", "+41¢", "+24¢"]
  tab.type("Flare", "80")
  expect tab.texts(css(".note-name"))[1..4] == ["A♭4", "E♭5", "A♭5"]
}

// With no flare, the third note of a tube of L millimeters is 428,750 / L Hz.
test "the chart has a column for each fingering, shortest first, and follows the slide" {
  tab = open_tab("/")
  tab.click("Trumpet")
  tab.type("Flare", "0")
  expect text_of(tab, ".head") == "open | 2 | 1 | 1 2 | 3 | 2 3 | 1 3 | 1 2 3"
  expect text_of(tab, ".column:nth-child(2) .note-name").starts_with("C♯1 | A♭2 | F3")
  expect text_of(tab, ".column:nth-child(8) .note-name").starts_with("A0 | E2 | C3")
  tab.click("Trombone")
  tab.type("Flare", "0")
  tab.type("Slide", "200")
  expect tab.texts(css(".hertz"))[2] == "187 Hz"
}

// The keyboard has 5 units for each semitone from C1, and the middle of the first is at 2.5.
test "the keyboard has a dot at each note's pitch, and a needle at the one that's played" {
  tab = open_tab("/")
  expect tab.count(css(".keyboard .ready")) == 10 and tab.count(css(".keyboard .other")) == 10
  draw_straight_horn(tab)
  tab.type("Flare", "0")

  // The lowest note is 45 cents under A2, which is 21 semitones above C1.
  expect tab.attribute(css(".ready:first-of-type"), "cx") == "105.3"
  tab.key_down("q")
  expect tab.attribute(css(".needle"), "x") == "103.3"
}

test "the unrolled horn grows by a valve's loop, where the valve is" {
  tab = open_tab("/")
  tab.click("Trumpet")
  before = tab.bounding_box(css("figure .own"))
  tab.click("Valve 3")
  (after, added) = (tab.bounding_box(css("figure .own")), tab.bounding_box(css("figure .added")))
  per_millimeter = before.width / 2255.0
  expect (after.width / per_millimeter).is_near(2735.0, 5.0)
  expect (added.width / per_millimeter).is_near(480.0, 20.0)
  expect ((added.x - after.x) / per_millimeter).is_near(1100.0, 25.0)
}

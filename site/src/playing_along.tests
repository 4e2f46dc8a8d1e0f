// Playing along with a tune.
import test_tabs { BrowserTab, css, wait }
import ./helpers {
  Change, choose, choose_two_valves, easel, lit_note, make, open_lesson, play, point_at_note,
  start_stroke, text_of,
}

with test_tabs

fn lit_on_chart(tab: BrowserTab) -> Text { text_of(tab, ".note[aria-current] .note-name") }

test "the keys of Hot Cross Buns finish it on the Hunting horn, and it starts over" {
  set_time_limit(120s)
  tab = open_lesson("Hunting horn", "Hot Cross Buns")
  expect lit_note(tab) == 1 and lit_on_chart(tab) == "B4"
  play(tab, "P T O")
  expect lit_note(tab) == 3 and lit_on_chart(tab) == "G4"
  play(tab, "I POI IIII OOOO PO")
  expect lit_note(tab) == 17 and text_of(tab, ".fitting").starts_with("Moved up 7 semitones.")
  play(tab, "I")
  expect lit_note(tab) == 1
  expect text_of(tab, ".fitting") == "Well played! That was all of Hot Cross Buns."
  play(tab, "P")
  expect lit_note(tab) == 2 and text_of(tab, ".fitting").starts_with("Moved up 7 semitones.")
}

test "a held key moves the tune on once, even if it repeats or a wrong note comes between" {
  tab = open_lesson("Hunting horn", "Hot Cross Buns")
  play(tab, "POI PO")
  tab.key_down("i")
  wait(2s)
  tab.key_repeat("i")
  play(tab, "T")
  expect lit_note(tab) == 7 and text_of(tab, ".playing") == "G4"
  tab.key_up("i")
  play(tab, "I")
  expect lit_note(tab) == 8
}

test "a pointer that moves about on a note is one breath, and so is a key that it was covering" {
  tab = open_lesson("Hunting horn", "Hot Cross Buns")
  play(tab, "POI PO")
  tab.key_down("i")
  point_at_note(tab, 0, 8)
  tab.pointer_down()
  expect lit_note(tab) == 8
  tab.point_at(css(".note[aria-current]"), 30.0, 10.0)
  tab.pointer_up()
  expect lit_note(tab) == 8 and text_of(tab, ".playing") == "G4"
}

test "any way to play a note moves the tune on, but not another octave" {
  tab = open_lesson("Trumpet", "Twinkle, Twinkle")
  expect text_of(tab, `[aria-label="Valve 3"] [aria-current] .note-name`) == "B3"
  expect lit_on_chart(tab) == "B3"
  tab.key_down("3")
  play(tab, "W")
  expect lit_note(tab) == 1
  tab.key_down("r")
  expect lit_note(tab) == 2

  // It's the same breath, though the note goes away and comes back.
  tab.key_up("3")
  for valve in ["1", "2"] { tab.key_down(valve) }
  expect lit_note(tab) == 2 and text_of(tab, ".playing") == "B3"
  tab.key_up("r")
  play(tab, "R")
  expect lit_note(tab) == 3
}

// The Trumpet's Y is F♯4 36 cents flat with valve 3, and 26 flat with 1 and 2.
test "a note that's more than 30 cents off doesn't move the tune on" {
  tab = open_lesson("Trumpet", "Twinkle, Twinkle")
  tab.key_down("3")
  play(tab, "RR")
  tab.key_down("y")
  expect lit_note(tab) == 3 and text_of(tab, ".playing") == "F♯4"
}

test "the slide's place for the next note is marked, and sliding into it moves the tune on" {
  tab = open_lesson("Trombone", "Happy Birthday")
  play(tab, "EE")
  tab.key_down("r")
  expect lit_note(tab) == 3 and lit_on_chart(tab) == "F4"
  (ring, mark) = (tab.bounding_box(css(".slide-place")), tab.bounding_box(css(".slide-mark")))
  track = tab.bounding_box("Slide")
  expect ((mark.x + 12.0 - track.x - 8.0) / (track.width - 16.0) * 250.0).is_near(173.0, 1.0)
  tab.type("Slide", "173")
  expect lit_note(tab) == 4
  handle = tab.bounding_box(css(".brace circle"))
  expect (handle.x + handle.width / 2.0).is_near(ring.x + ring.width / 2.0, 0.5)
  expect (handle.y + handle.height / 2.0).is_near(ring.y + ring.height / 2.0, 0.5)
}

test "a note that's blown at the mouthpiece moves the tune on" {
  tab = open_lesson("Curly", "Taps")
  start_stroke(tab, [(62, 348), (62, 260)])
  tab.point_at(easel(), 64.0, 262.0)
  expect lit_note(tab) == 2 and text_of(tab, ".playing") == "G3"
}

test "missing notes are skipped, and the last note isn't held over as the first" {
  tab = open_lesson("Hunting horn", "Twinkle, Twinkle")
  play(tab, "YYOOPPO II")
  expect lit_note(tab) == 14
  tab.key_down("y")
  expect text_of(tab, ".fitting") == "Well played! 4 missing notes were skipped."
  play(tab, "T")
  expect lit_note(tab) == 1
}

test "choosing the Trumpet halfway starts the tune over, as written, and so does Undo" {
  tab = open_lesson("Hunting horn", "Hot Cross Buns")
  play(tab, "POI POI II")
  choose(tab, "Trumpet")
  expect lit_note(tab) == 1 and text_of(tab, ".fitting") == "As written. Nothing is missing."
  play(tab, "T")
  for valve in ["1", "3"] { tab.click("Valve {valve}") }
  play(tab, "Y")
  expect lit_note(tab) == 2
  choose(tab, "Undo")
  expect lit_note(tab) == 1 and lit_on_chart(tab) == "B4"
}

test "every change to the horn starts the tune over, but the valves and the slide don't" {
  set_time_limit(120s)
  tab = open_lesson("Curly", "None")
  choose_two_valves(tab)
  choose(tab, "Taps")
  tab.click("Valve 1")
  play(tab, "E")
  tab.click("Valve 1")
  for slide_out in ["40", "0"] { tab.type("Slide", slide_out) }
  expect lit_note(tab) == 2
  make(tab, each(Change.all))
  wait(300ms)
  expect tab.count(css(".tune-note:not(.is-missing) ~ [aria-current]")) == 0
  expect tab.count(css(".tune-note[aria-current]")) == 1
}

test "a call doesn't move the tune on" {
  tab = open_lesson("Curly", "Taps")
  tab.click("Play a call")
  expect text_of(tab, ".playing") == "G3"
  wait(6s)
  expect lit_note(tab) == 1
}

test "on a phone the row follows the tune, and the chart stays where it is" {
  set_time_limit(120s)
  tab = open_lesson("Hunting horn", "Hot Cross Buns")
  tab.resize(360, 740)
  pad = tab.bounding_box(css(".pad"))
  for keys in ["POI POI IIII OO", "OO POI"] {
    play(tab, keys)
    (row, lit) = (tab.bounding_box(css("#row")), tab.bounding_box(css("#row [aria-current]")))
    expect row.x <= lit.x and lit.x + lit.width <= row.x + row.width
    expect tab.bounding_box(css(".pad")) == pad
  }
}

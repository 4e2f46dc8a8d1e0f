// The page's own playing: Listen and the call.
import test_tabs { BrowserTab, css, open_tab, wait }
import ./helpers { choose, lit_note, open_lesson, play, point_at_note, start_stroke, text_of }

with test_tabs

// The note, the valves that are down in the picture, and how far out the slide is.
fn sounding(tab: BrowserTab) -> Text {
  [".playing", ".casing.down", ".slide-out"].map(it => text_of(tab, it)).join("/")
}

// What's sounding a little way into each of Twinkle's 16 beats, which are 560 ms long.
fn hear_twinkle(tab: BrowserTab) -> List<Text> {
  var heard = List<Text>()
  for _ in 0..16 {
    wait(100ms)
    heard.push(sounding(tab))
    wait(460ms)
  }

  wait(100ms)
  heard
}

// Valve 1 is down, and the slide is 60 mm out.
fn listen_on_curly() -> BrowserTab {
  tab = open_lesson("Curly", "None")
  tab.click("Valve 1")
  tab.type("Slide", "60")
  choose(tab, "Twinkle, Twinkle")
  tab.click("Listen")
  tab
}

fn expect_as_it_was(tab: BrowserTab) {
  expect sounding(tab) == "/1/60 mm out" and tab.value("Slide") == "60" and tab.is_visible("Listen")
  expect lit_note(tab) == 1 and tab.is_disabled("Undo") and tab.count(css(".is-heard")) == 0
}

test "Listen plays Twinkle on Curly, working the valve and the slide, and then puts them back" {
  set_time_limit(120s)
  tab = listen_on_curly()
  (f, c, d, b_flat) = ("F4/1/0 mm out", "C5//0 mm out", "D5//0 mm out", "B♭4/1/0 mm out")
  (a, g) = ("A4//47 mm out", "G4//0 mm out")
  expect hear_twinkle(tab) == [f, f, c, c, d, d, c, c, b_flat, b_flat, a, a, g, g, f, f]
  expect_as_it_was(tab)
}

test "Listen stops at a second click, or when the window is left" {
  tab = listen_on_curly()
  wait(1200ms)
  expect sounding(tab) == "C5//0 mm out" and text_of(tab, ".is-heard .pitch") == "C5"
  if each(true, false) {
    tab.click("Stop")
  } else {
    tab.hide()
    tab.show()
  }

  expect_as_it_was(tab)
  wait(1s)
  expect_as_it_was(tab)
}

test "a click on a valve or a move of the slide does nothing during Listen" {
  tab = listen_on_curly()
  wait(1200ms)
  tab.click("Valve 1")
  tab.type("Slide", "20")
  expect sounding(tab) == "C5//0 mm out" and tab.value("Slide") == "0"
  tab.click("Stop")
  expect_as_it_was(tab)
}

test "Listen plays missing notes as rests" {
  set_time_limit(120s)
  tab = open_lesson("Hunting horn", "Twinkle, Twinkle")
  tab.click("Listen")
  expect hear_twinkle(tab).join("").replace("//", ",") == "D4,D4,A4,A4,B4,B4,A4,A4,G4,G4,,,,,D4,D4,"
}

test "Listen keeps the player's place, and a key that was held doesn't sound in its rests" {
  set_time_limit(120s)
  tab = open_lesson("Hunting horn", "Twinkle, Twinkle")
  play(tab, "YY")
  tab.key_down("o")
  tab.click("Listen")
  expect hear_twinkle(tab).count(it => it == "//") == 4 and lit_note(tab) == 4
}

test "blowing stops Listen, and the note is played with the player's own valves and slide" {
  tab = listen_on_curly()
  wait(1200ms)
  if each(true, false) { tab.key_down("r") } else { start_stroke(tab, [(62, 348), (62, 220)]) }
  expect sounding(tab) == "A3/1/60 mm out" and tab.is_visible("Listen")
  wait(1s)
  expect sounding(tab) == "A3/1/60 mm out"
}

test "a press on the chart stops Listen, and moves the tune on with that column's valves" {
  tab = open_lesson("Curly", "Twinkle, Twinkle")
  tab.click("Listen")
  wait(1200ms)
  point_at_note(tab, 1, 6)
  tab.pointer_down()
  expect sounding(tab) == "F4/1/0 mm out" and lit_note(tab) == 2 and tab.is_visible("Listen")
}

test "choosing another tune, or none, stops Listen" {
  tab = listen_on_curly()
  choose(tab, each("Taps", "None"))
  wait(1s)
  expect sounding(tab) == "/1/60 mm out" and not tab.is_visible("Stop")
}

test "a change to the horn stops Listen, and the valves and slide go back unless it resets them" {
  tab = listen_on_curly()
  wait(1200ms)
  tab.type("Flare", "70")
  expect sounding(tab) == "/1/60 mm out" and tab.is_visible("Listen")

  // This time the tune hasn't been fitted yet.
  tab.click("Listen")
  wait(500ms)
  expect text_of(tab, ".playing") != ""
  choose(tab, "Trumpet")
  expect sounding(tab) == "//0 mm out" and tab.is_visible("Listen")
}

test "the call and Listen each stop the other" {
  tab = listen_on_curly()
  tab.click("Play a call")
  expect sounding(tab).ends_with("/1/60 mm out") and text_of(tab, ".playing") == "E3"
  expect tab.is_visible("Listen")
  tab.click("Listen")
  expect tab.is_visible("Play a call")
  wait(500ms)
  expect sounding(tab) == "F4/1/0 mm out"
}

test "the cattle hear the tune that Listen plays" {
  set_time_limit(120s)
  tab = open_lesson("Curly", "Taps")
  expect tab.count(css(".is-trotting")) == 0
  tab.click("Listen")
  wait(2s)
  expect tab.count(css(".cow-clover.is-trotting")) == 1
}

test "the call plays by itself, and can be stopped" {
  tab = open_tab("/")
  tab.set_frame_rate(10)
  tab.click("Play a call")
  expect text_of(tab, ".playing") == "G3"
  wait(500ms)
  expect text_of(tab, ".playing") == "C4"
  tab.click("Stop")
  expect tab.count(css(".playing")) == 0
  tab.click("Play a call")
  wait(6s)
  expect tab.count(css(".playing")) == 0 and tab.is_visible("Play a call")
}

test "the call takes the player's valves, outlasts a breath or a new horn, and stops with the tab" {
  tab = open_lesson("Curly", "None")
  tab.key_down("q")
  tab.click("Play a call")
  tab.click("Valve 1")
  expect sounding(tab) == "F3/1/0 mm out"
  play(tab, "W")
  choose(tab, "Trombone")
  wait(400ms)
  expect text_of(tab, ".playing") == "F4" and tab.is_visible("Stop")

  // The key has been held all along.
  tab.click("Stop")
  expect text_of(tab, ".playing") == tab.texts(css(".note-name"))[0]
  tab.click("Play a call")
  tab.hide()
  tab.show()
  expect text_of(tab, ".playing") == "" and tab.is_visible("Play a call")
}

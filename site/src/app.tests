// The first screen, and the horns that it offers. Each other subject has a file beside this one.
import test_tabs { BrowserTab, css, open_tab }
import ./helpers { choose, draw, draw_straight_horn, lit_note, number_in, text_of }

with test_tabs

test "each ready-made horn is drawn with its valves and its slide" {
  tab = open_tab("/")
  expect tab.texts(css(".casing")) == ["1"] and tab.count(css(".brace")) == 1
  tab.click("Trumpet")
  expect tab.texts(css(".casing")) == ["1", "2", "3"] and tab.count(css(".detour")) == 3
  tab.click("Hunting horn")
  expect tab.count(css(".casing")) == 0 and tab.count(css(".brace")) == 0
}

test "the first screen invites a drawing, until there is one" {
  tab = open_tab("/")
  expect tab.count(css(".invitation")) == 1
  tab.click("Surprise me")
  expect tab.count(css(".invitation")) == 0
}

test "each surprise is a different tangle" {
  tab = open_tab("/")
  tab.click("Surprise me")
  first = number_in(tab, ".length")
  tab.click("Surprise me")
  expect first > 1200.0 and number_in(tab, ".length") != first
}

test "nothing that's done at random makes the page panic" {
  set_time_limit(120s)
  tab = open_tab("/")
  tab.set_frame_rate(4)
  tab.run_random_steps(60)
}

// Presses a key and lets it go, and gives the note that it sounded.
fn note_of(tab: BrowserTab, key: Str) -> Text {
  tab.key_down(key)
  note = text_of(tab, ".playing")
  tab.key_up(key)
  note
}

test "README.md's example makes a horn and plays it as it says" {
  set_time_limit(120s)
  tab = open_tab("/")
  tab.set_frame_rate(4)
  draw_straight_horn(tab)
  expect text_of(tab, ".length") == "800 mm" and tab.count(css(".note")) == 10
  expect note_of(tab, "r") == "A♭5"
  tab.click("Trim 100 mm")
  expect note_of(tab, "r") == "B♭5"

  draw(tab, [(450, 60), (450, 200)])
  tab.key_down("1")
  expect note_of(tab, "r") == "F5"
  tab.key_up("1")

  choose(tab, "Curly")
  choose(tab, "Taps")
  expect ["e", "e", "r"].map(key => note_of(tab, key)) == ["G3", "G3", "C4"] and lit_note(tab) == 4
}

import test_tabs { css, open_tab }
import ./helpers { number_in, open_touch_screen }

with test_tabs

test "each ready-made horn is drawn with its valves and its slide" {
  tab = open_tab("/")
  expect tab.texts(css(".casing")) == ["1"] and tab.count(css(".brace")) == 1
  tab.click("Trumpet")
  expect tab.texts(css(".casing")) == ["1", "2", "3"] and tab.count(css(".detour")) == 3
  tab.click("Hunting horn")
  expect tab.count(css(".casing")) == 0 and tab.count(css(".brace")) == 0
}

test "the first screen invites a drawing, until there is one" {
  tab = open_tab("/")
  expect tab.count(css(".invitation")) == 1
  tab.click("Surprise me")
  expect tab.count(css(".invitation")) == 0
}

test "each surprise is a different tangle" {
  tab = open_tab("/")
  tab.click("Surprise me")
  first = number_in(tab, ".length")
  tab.click("Surprise me")
  expect first > 1200.0 and number_in(tab, ".length") != first
}

test "the page fits a phone, with three valves and a note playing" {
  tab = open_tab("/")
  tab.resize(360, 740)
  tab.click("Trumpet")
  tab.key_down("p")
  expect not tab.overflows_horizontally(css("html"))
  for selector in ["header", ".panel", ".controls", ".note"] {
    expect not tab.overflows_horizontally(css(selector))
  }
}

test "nothing that's done at random makes the page panic" {
  set_time_limit(120s)
  tab = open_tab("/")
  tab.set_frame_rate(4)
  tab.run_random_steps(60)
}

test "in a window 320 pixels wide, all of each button at the top and of each trim can be clicked" {
  tab = if each(false, true) { open_touch_screen(320, 640) } else { open_tab("/") }
  tab.resize(320, 640)
  for box in tab.bounding_boxes(css("header button, .trims button")) {
    expect 0.0 <= box.x and box.x + box.width <= 320.0
  }

  expect not tab.overflows_horizontally(css("header, header button, .trims button"))
  tab.click("Surprise me")
  surprise = number_in(tab, ".length")
  for trim in ["Trim 10 mm", "Trim 100 mm"] { tab.click(trim) }
  expect surprise != 2530.0 and number_in(tab, ".length") == surprise - 110.0
}

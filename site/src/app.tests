// The first screen, and the horns that it offers. Each other subject has a file beside this one.
import test_tabs { css, open_tab }
import ./helpers { number_in }

with test_tabs

test "each ready-made horn is drawn with its valves and its slide" {
  tab = open_tab("/")
  expect tab.texts(css(".casing")) == ["1"] and tab.count(css(".brace")) == 1
  tab.click("Trumpet")
  expect tab.texts(css(".casing")) == ["1", "2", "3"] and tab.count(css(".detour")) == 3
  tab.click("Hunting horn")
  expect tab.count(css(".casing")) == 0 and tab.count(css(".brace")) == 0
}

test "the first screen invites a drawing, until there is one" {
  tab = open_tab("/")
  expect tab.count(css(".invitation")) == 1
  tab.click("Surprise me")
  expect tab.count(css(".invitation")) == 0
}

test "each surprise is a different tangle" {
  tab = open_tab("/")
  tab.click("Surprise me")
  first = number_in(tab, ".length")
  tab.click("Surprise me")
  expect first > 1200.0 and number_in(tab, ".length") != first
}

test "nothing that's done at random makes the page panic" {
  set_time_limit(120s)
  tab = open_tab("/")
  tab.set_frame_rate(4)
  tab.run_random_steps(60)
}

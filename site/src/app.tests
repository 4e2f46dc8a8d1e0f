import test_tabs { css, open_tab }

with test_tabs

test "each ready-made horn is drawn with its valves and its slide" {
  tab = open_tab("/")
  expect tab.texts(css(".casing")) == ["1"] and tab.count(css(".brace")) == 1
  tab.click("Trumpet")
  expect tab.texts(css(".casing")) == ["1", "2", "3"] and tab.count(css(".detour")) == 3
  tab.click("Hunting horn")
  expect tab.count(css(".casing")) == 0 and tab.count(css(".brace")) == 0
}

import test_tabs { BrowserTab, open_blank_tab, open_tab }
import ./helpers {
  Change, choose_two_valves, copy_link, draw_straight_horn, make, open_as_friend,
  straight_horn_link, text_of,
}

with test_tabs

test "the horn is still there after a reload, even when it was reached by Undo" {
  tab = open_tab("/")
  tab.click("Trumpet")
  tab.click("Remove valve 2")
  tab.click("Trombone")
  tab.click("Undo")
  tab.reload()
  expect text_of(tab, ".length") == "2,255 mm" and text_of(tab, ".adds") == "+300 mm | +480 mm"
}

test "a friend who follows the link gets the same horn" {
  tab = open_tab("/")
  tab.click("Trumpet")
  tab.type("Flare", "55")
  friend = open_as_friend(copy_link(tab))
  expect text_of(friend, ".note") == text_of(tab, ".note") and friend.value("Flare") == "55"
}

test "a linked horn doesn't replace one's own until it's changed" {
  tab = open_tab("/")
  tab.click("Trombone")
  tab.visit(straight_horn_link(500))
  expect text_of(tab, ".length") == "500 mm"
  expect text_of(open_tab("/"), ".length") == "1,895 mm"

  tab.click("Hunting horn")
  tab.reload()
  expect text_of(tab, ".length") == "3,370 mm" and tab.address() == "/"
}

test "a damaged link or save leaves the first horn" {
  tab = open_blank_tab()
  tab.store(:local, "horn", `"1.2.3"`)
  tab.visit(straight_horn_link(500)[..40])
  expect text_of(tab, ".length") == "2,530 mm"
  expect tab.is_visible("That link’s horn is damaged. It may have been cut short.")
}

test "Undo from a friend's horn goes to one's latest, though it was drawn in another tab" {
  own = open_tab("/")
  own.click("Trombone")
  linked = open_tab(straight_horn_link(500))
  draw_straight_horn(own)
  own.close()
  linked.click("Undo")
  expect text_of(linked, ".length") == "800 mm" and text_of(open_tab("/"), ".length") == "800 mm"
}

// Returns what that tab saved last.
fn draw_in_another_tab() -> Text? {
  other = open_tab("/")
  draw_straight_horn(other)
  other.click("Hunting horn")
  saved = other.stored(:local, "horn")
  other.close()
  saved
}

// Whether it's still saved, or is saved again after some presses of Undo.
fn can_get_back(tab: BrowserTab, saved: Text?) -> Bool {
  while tab.stored(:local, "horn") != saved {
    if tab.is_disabled("Undo") { return false }
    tab.click("Undo")
  }

  true
}

test "no change loses a horn that another tab has kept" {
  set_time_limit(120s)
  tab = open_tab("/")
  choose_two_valves(tab)
  saved = draw_in_another_tab()
  make(tab, each(Change.all))
  expect can_get_back(tab, saved)
}

test "nor does Undo or Redo" {
  set_time_limit(120s)
  tab = open_tab("/")
  choose_two_valves(tab)
  tab.click("Undo")
  saved = draw_in_another_tab()
  tab.press(each("ctrl+z", "ctrl+shift+z"))
  expect can_get_back(tab, saved)
}

test "a tab keeps showing its own horn, and Undo takes that back before another tab's" {
  tab = open_tab("/")
  tab.click("Trumpet")
  _ = draw_in_another_tab()
  expect text_of(tab, ".length") == "2,255 mm"
  tab.click("Trombone")
  for length in ["2,255 mm", "3,370 mm", "2,530 mm"] {
    tab.click("Undo")
    expect text_of(tab, ".length") == length
  }

  expect tab.is_disabled("Undo")
}

test "a link that's cut short in its tube is refused, and isn't shown as a shorter horn" {
  tab = open_tab("/")
  tab.click("Trumpet")
  friend = open_as_friend(copy_link(tab)[..302])
  expect text_of(friend, ".length") == "2,530 mm"
  expect friend.is_visible("That link’s horn is damaged. It may have been cut short.")
}

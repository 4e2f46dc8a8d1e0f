// Undo and Redo: what counts as a step, and which steps outlast a reload or another tab's change.
import random
import test_tabs { BrowserTab, open_blank_tab, open_tab }
import ./helpers {
  Change, choose_two_valves, draw_straight_horn, lengths_back, make, start_stroke,
  straight_horn_link, text_of, undo_all,
}

with test_tabs

test "each change is one step of Undo and of Redo" {
  set_time_limit(120s)
  tab = open_tab("/")
  choose_two_valves(tab)
  before = tab.stored(:local, "horn")
  make(tab, each(Change.all))
  after = tab.stored(:local, "horn")
  tab.click("Undo")
  expect after != before and tab.stored(:local, "horn") == before
  tab.click("Redo")
  expect tab.stored(:local, "horn") == after and tab.is_disabled("Redo")
}

test "Ctrl+Z abandons a stroke and undoes the change before it, whose Redo a reload loses" {
  tab = open_tab("/")
  draw_straight_horn(tab, length: 700)
  start_stroke(tab, [(100, 160), (600, 160)])
  tab.press("ctrl+z")
  tab.pointer_up()
  expect text_of(tab, ".length") == "2,530 mm"
  tab.click("Redo")
  expect text_of(tab, ".length") == "700 mm"
  tab.click("Undo")
  tab.reload()
  expect text_of(tab, ".length") == "2,530 mm" and tab.is_disabled("Redo")
}

test "each trim is its own step of Undo and Redo" {
  tab = open_tab("/")
  tab.click("Hunting horn")
  for (button, expected) in [
    ("Trim 100 mm", "3,270 mm"), ("Trim 10 mm", "3,260 mm"), ("Undo", "3,270 mm"),
    ("Undo", "3,370 mm"), ("Redo", "3,270 mm"),
  ] {
    tab.click(button)
    expect text_of(tab, ".length") == expected
  }
}

test "Undo gets a drawing back after the flare is swept to and fro with the arrow keys" {
  set_time_limit(120s)
  tab = open_tab("/")
  draw_straight_horn(tab)
  tab.click("Trombone")
  tab.focus("Flare")
  for _ in 0..60 { tab.press("left") }
  for _ in 0..45 { tab.press("right") }
  expect tab.value("Flare") == "65"
  tab.click("Undo")
  tab.click("Undo")
  expect text_of(tab, ".length") == "800 mm"
}

test "a change of flare takes back no other step, and one that ends where it began is no step" {
  tab = open_tab("/")
  tab.type("Flare", "70")
  tab.click("Trombone")
  for flare in ["20", "80"] { tab.type("Flare", flare) }
  tab.click("Undo")
  expect text_of(tab, ".length") == "2,530 mm" and tab.value("Flare") == "70"

  tab.type("Flare", "10")
  tab.click("Undo")
  expect tab.value("Flare") == "70"
  tab.click("Undo")
  expect tab.value("Flare") == "80" and tab.is_disabled("Undo")
}

test "a trim between two changes of flare keeps them apart" {
  tab = open_tab("/")
  tab.click("Hunting horn")
  tab.type("Flare", "60")
  tab.click("Trim 10 mm")
  tab.type("Flare", "40")
  tab.click("Undo")
  expect text_of(tab, ".length") == "3,360 mm" and tab.value("Flare") == "60"
  tab.click("Undo")
  expect text_of(tab, ".length") == "3,370 mm" and tab.value("Flare") == "60"
}

test "Undo brings a drawing back after a reload, and after another" {
  tab = open_tab("/")
  draw_straight_horn(tab)
  tab.click("Trumpet")
  tab.click("Trombone")
  tab.reload()
  expect text_of(tab, ".length") == "1,895 mm" and tab.is_enabled("Undo")
  tab.click("Undo")
  expect text_of(tab, ".length") == "2,255 mm" and text_of(tab, ".casing") == "1 | 2 | 3"
  tab.click("Undo")
  expect text_of(tab, ".length") == "800 mm"
  tab.reload()
  expect text_of(tab, ".length") == "800 mm"
  tab.click("Undo")
  expect text_of(tab, ".length") == "2,530 mm" and tab.is_disabled("Undo")
}

test "a later visit can undo a change to a friend's horn, and then get one's own back" {
  own = open_tab("/")
  draw_straight_horn(own)
  linked = open_tab(straight_horn_link(500))
  linked.type("Flare", "30")
  linked.close()
  own.close()
  tab = open_tab("/")
  expect text_of(tab, ".length") == "500 mm" and tab.value("Flare") == "30"
  expect tab.is_enabled("Undo")
  tab.click("Undo")
  expect text_of(tab, ".length") == "500 mm" and tab.value("Flare") == "80"
  tab.click("Undo")
  expect text_of(tab, ".length") == "800 mm"
}

// The page as a reload would find it. It's in another browser, so the two don't hear each other.
fn visit_later(tab: BrowserTab) -> BrowserTab {
  later = open_blank_tab(browser: "later")
  for key in tab.stored_keys(:local) { later.store(:local, key, tab.stored(:local, key)) }
  later.visit("/")
  later
}

test "after any change, a later visit can undo the same horns" {
  set_time_limit(120s)
  tab = open_tab("/")
  choose_two_valves(tab)
  make(tab, each(Change.all))
  later = visit_later(tab)
  expect undo_all(later) == undo_all(tab)
}

type Move = surprise | flare | undo | redo | link | other_tab | reload

test "after any session, however it ends, a later visit can undo the same horns" {
  set_time_limit(120s)
  last = each(Move.surprise, Move.flare, Move.undo, Move.redo)
  var moves = Move.all[..] + Move.all, dice = random.new(Int(last))
  dice.shuffle(edit moves)
  tab = open_tab("/")
  for i, move in moves + [:surprise, :surprise, :undo, last] {
    match move {
      :surprise => tab.click("Surprise me")
      :flare => tab.type("Flare", "{i}")
      :undo => tab.press("ctrl+z")
      :redo => tab.press("ctrl+shift+z")
      :link => tab.visit(straight_horn_link(500 + 5 * i))
      :other_tab => {
        other = open_tab("/")
        other.click("Surprise me")
        other.close()
      }
      :reload => tab.reload()
    }
  }

  later = visit_later(tab)
  expect undo_all(later) == undo_all(tab)
}

test "opening a friend's link saves nothing, and Undo there goes on through one's own steps" {
  own = open_tab("/")
  own.click("Trumpet")
  own.click("Trombone")
  before = (own.stored(:local, "horn"), own.stored(:local, "steps"))
  linked = open_tab(straight_horn_link(500))
  linked.reload()
  expect (own.stored(:local, "horn"), own.stored(:local, "steps")) == before
  expect lengths_back(linked) == "500 mm | 1,895 mm | 2,255 mm | 2,530 mm"
}

test "the steps of Undo that outlast a reload are those of the tab that was changed last" {
  (first, second) = (open_tab("/"), open_tab("/"))
  first.click("Trumpet")
  first.click("Hunting horn")
  second.click("Trombone")
  first.reload()
  expect lengths_back(first) == "1,895 mm | 2,530 mm | 3,370 mm"
}

test "Undo from a friend's horn goes to one's latest, though it was drawn in another tab" {
  own = open_tab("/")
  own.click("Trombone")
  linked = open_tab(straight_horn_link(500))
  draw_straight_horn(own)
  own.close()
  linked.click("Undo")
  expect text_of(linked, ".length") == "800 mm" and text_of(open_tab("/"), ".length") == "800 mm"
}

// Returns what that tab saved last.
fn draw_in_another_tab() -> Text? {
  other = open_tab("/")
  draw_straight_horn(other)
  other.click("Hunting horn")
  saved = other.stored(:local, "horn")
  other.close()
  saved
}

// Whether it's still saved, or is saved again after some presses of Undo.
fn can_get_back(tab: BrowserTab, saved: Text?) -> Bool {
  while tab.stored(:local, "horn") != saved {
    if tab.is_disabled("Undo") { return false }
    tab.click("Undo")
  }

  true
}

test "no change loses a horn that another tab has kept" {
  set_time_limit(120s)
  tab = open_tab("/")
  choose_two_valves(tab)
  saved = draw_in_another_tab()
  make(tab, each(Change.all))
  expect can_get_back(tab, saved)
}

test "neither Undo nor Redo loses a horn that another tab has kept" {
  set_time_limit(120s)
  tab = open_tab("/")
  choose_two_valves(tab)
  tab.click("Undo")
  saved = draw_in_another_tab()
  tab.press(each("ctrl+z", "ctrl+shift+z"))
  expect can_get_back(tab, saved)
}

test "a tab keeps showing its own horn, and Undo takes that back before another tab's" {
  tab = open_tab("/")
  tab.click("Trumpet")
  _ = draw_in_another_tab()
  expect text_of(tab, ".length") == "2,255 mm"
  tab.click("Trombone")
  for length in ["2,255 mm", "3,370 mm", "2,530 mm"] {
    tab.click("Undo")
    expect text_of(tab, ".length") == length
  }

  expect tab.is_disabled("Undo")
}

test "another tab's change turns Redo off, and keeps two changes of flare apart" {
  tab = open_tab("/")
  tab.click("Trumpet")
  tab.click("Undo")
  other = open_tab("/")
  other.click("Trombone")
  expect tab.is_disabled("Redo") and tab.is_enabled("Undo")

  tab.type("Flare", "0")
  other.click("Hunting horn")
  tab.type("Flare", "100")
  expect undo_all(tab, selector: ".bell-width, .length") == [
    "2,530 mm | 213 mm bell", "2,530 mm | 12 mm bell", "3,370 mm | 120 mm bell",
    "2,530 mm | 120 mm bell", "1,895 mm | 120 mm bell",
  ]
}

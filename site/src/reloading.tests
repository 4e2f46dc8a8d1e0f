import random
import test_tabs { BrowserTab, open_blank_tab, open_tab }
import ./helpers {
  Change, choose_two_valves, draw_straight_horn, make, straight_horn_link, text_of,
}

with test_tabs

test "Undo brings a drawing back after a reload, and after another" {
  tab = open_tab("/")
  draw_straight_horn(tab)
  tab.click("Trumpet")
  tab.click("Trombone")
  tab.reload()
  expect text_of(tab, ".length") == "1,895 mm" and tab.is_enabled("Undo")
  tab.click("Undo")
  expect text_of(tab, ".length") == "2,255 mm" and text_of(tab, ".casing") == "1 | 2 | 3"
  tab.click("Undo")
  expect text_of(tab, ".length") == "800 mm"
  tab.reload()
  expect text_of(tab, ".length") == "800 mm"
  tab.click("Undo")
  expect text_of(tab, ".length") == "2,530 mm" and tab.is_disabled("Undo")
}

test "a later visit can undo a change to a friend's horn, and then get one's own back" {
  own = open_tab("/")
  draw_straight_horn(own)
  linked = open_tab(straight_horn_link(500))
  linked.type("Flare", "30")
  linked.close()
  own.close()
  tab = open_tab("/")
  expect text_of(tab, ".length") == "500 mm" and tab.value("Flare") == "30"
  expect tab.is_enabled("Undo")
  tab.click("Undo")
  expect text_of(tab, ".length") == "500 mm" and tab.value("Flare") == "80"
  tab.click("Undo")
  expect text_of(tab, ".length") == "800 mm"
}

// The page as a reload would find it. It's in another browser, so the two don't hear each other.
fn visit_later(tab: BrowserTab) -> BrowserTab {
  later = open_blank_tab(browser: "later")
  for key in tab.stored_keys(:local) { later.store(:local, key, tab.stored(:local, key)) }
  later.visit("/")
  later
}

// What's shown of the horn, and then of each that Undo brings back.
fn undo_all(tab: BrowserTab, selector: Str = ".length, .adds, .note") -> List<Text> {
  var horns = List<Text>()
  loop {
    horns.push(text_of(tab, selector))
    if tab.is_disabled("Undo") { return horns }
    tab.press("ctrl+z")
  }
}

fn lengths_back(tab: BrowserTab) -> Text { undo_all(tab, selector: ".length").join(" | ") }

test "after any change, a later visit can undo the same horns" {
  set_time_limit(120s)
  tab = open_tab("/")
  choose_two_valves(tab)
  make(tab, each(Change.all))
  later = visit_later(tab)
  expect undo_all(later) == undo_all(tab)
}

type Move = surprise | flare | undo | redo | link | other_tab | reload

test "so can one after any session, however it ends" {
  set_time_limit(120s)
  last = each(Move.surprise, Move.flare, Move.undo, Move.redo)
  var moves = Move.all[..] + Move.all, dice = random.new(Int(last))
  dice.shuffle(edit moves)
  tab = open_tab("/")
  for i, move in moves + [:surprise, :surprise, :undo, last] {
    match move {
      :surprise => tab.click("Surprise me")
      :flare => tab.type("Flare", "{i}")
      :undo => tab.press("ctrl+z")
      :redo => tab.press("ctrl+shift+z")
      :link => tab.visit(straight_horn_link(500 + 5 * i))
      :other_tab => {
        other = open_tab("/")
        other.click("Surprise me")
        other.close()
      }
      :reload => tab.reload()
    }
  }

  later = visit_later(tab)
  expect undo_all(later) == undo_all(tab)
}

test "opening a friend's link saves nothing, and Undo there goes on through one's own steps" {
  own = open_tab("/")
  own.click("Trumpet")
  own.click("Trombone")
  before = (own.stored(:local, "horn"), own.stored(:local, "steps"))
  linked = open_tab(straight_horn_link(500))
  linked.reload()
  expect (own.stored(:local, "horn"), own.stored(:local, "steps")) == before
  expect lengths_back(linked) == "500 mm | 1,895 mm | 2,255 mm | 2,530 mm"
}

test "the steps that last are those of the tab that was changed last" {
  (first, second) = (open_tab("/"), open_tab("/"))
  first.click("Trumpet")
  first.click("Hunting horn")
  second.click("Trombone")
  first.reload()
  expect lengths_back(first) == "1,895 mm | 2,530 mm | 3,370 mm"
}

test "a horn that was saved with no steps, or with damaged ones, opens and is kept" {
  tab = open_blank_tab()
  tab.store(:local, "horn", `"100.50.80.0.` + "0".repeat(99) + `"`)
  if each(false, true) { tab.store(:local, "steps", "[nonsense\n12 100.50") }
  tab.visit("/")
  expect text_of(tab, ".length") == "500 mm" and tab.is_disabled("Undo")
  tab.click("Trombone")
  tab.reload()
  expect lengths_back(tab) == "1,895 mm | 500 mm"
}

const failure_notice = "Your changes couldn't be saved on this device."

// Fills Chromium's own storage, which holds 5 × 2^20 characters, until the page's keys and values
// can have only `room` in all. About a hundred are in use before the page has saved anything.
fn leave_room(tab: BrowserTab, room: Int) {
  tab.store(:local, "x", "x".repeat(5 * 1024 * 1024 - 100 - room))
}

// A horn takes a character for each 5 mm of its tubing, and about 20 more.
test "when room is short, the horn is saved, and then each step that fits, from the latest back" {
  set_time_limit(120s)
  (room, expected) = each(
    (1200, "3,370 mm | 1,895 mm"),
    (1400, "3,370 mm | 1,895 mm | 800 mm"),
    (1000, "3,370 mm | 800 mm"),
    (800, "3,370 mm"),
  )

  tab = open_tab("/")
  leave_room(tab, room)
  draw_straight_horn(tab)
  tab.click("Trombone")
  tab.click("Hunting horn")
  expect not tab.is_visible(failure_notice)
  tab.reload()
  expect lengths_back(tab) == expected
}

test "a horn that can't be saved at all says so, and costs none of what was kept" {
  set_time_limit(120s)
  tab = open_tab("/")
  leave_room(tab, 650)
  draw_straight_horn(tab)
  tab.click("Trombone")
  tab.set_storage_full(each(false, true))
  tab.click("Hunting horn")
  expect tab.is_visible(failure_notice)
  tab.reload()
  expect lengths_back(tab) == "1,895 mm | 800 mm"
}

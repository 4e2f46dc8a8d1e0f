// Keeping the horn and its steps in the browser, when they're damaged or room is short too.
import test_tabs { BrowserTab, open_blank_tab, open_tab }
import ./helpers { draw_straight_horn, lengths_back, text_of }

with test_tabs

test "the horn is still there after a reload, even when it was reached by Undo" {
  tab = open_tab("/")
  tab.click("Trumpet")
  tab.click("Remove valve 2")
  tab.click("Trombone")
  tab.click("Undo")
  tab.reload()
  expect text_of(tab, ".length") == "2,255 mm" and text_of(tab, ".adds") == "+300 mm | +480 mm"
}

test "a horn that was saved with no steps, or with damaged ones, opens and is kept" {
  tab = open_blank_tab()
  tab.store(:local, "horn", `"100.50.80.0.` + "0".repeat(99) + `"`)
  if each(false, true) { tab.store(:local, "steps", "[nonsense\n12 100.50") }
  tab.visit("/")
  expect text_of(tab, ".length") == "500 mm" and tab.is_disabled("Undo")
  tab.click("Trombone")
  tab.reload()
  expect lengths_back(tab) == "1,895 mm | 500 mm"
}

const failure_notice = "Your changes couldn't be saved on this device."

// Fills Chromium's own storage, which holds 5 × 2^20 characters, until the page's keys and values
// can have only `room` in all. About a hundred are in use before the page has saved anything.
fn leave_room(tab: BrowserTab, room: Int) {
  tab.store(:local, "x", "x".repeat(5 * 1024 * 1024 - 100 - room))
}

// A horn takes a character for each 5 mm of its tubing, and about 20 more.
test "when room is short, the horn is saved, and then each step that fits, from the latest back" {
  set_time_limit(120s)
  (room, expected) = each(
    (1200, "3,370 mm | 1,895 mm"),
    (1400, "3,370 mm | 1,895 mm | 800 mm"),
    (1000, "3,370 mm | 800 mm"),
    (800, "3,370 mm"),
  )

  tab = open_tab("/")
  leave_room(tab, room)
  draw_straight_horn(tab)
  tab.click("Trombone")
  tab.click("Hunting horn")
  expect not tab.is_visible(failure_notice)
  tab.reload()
  expect lengths_back(tab) == expected
}

test "a horn that can't be saved at all says so, and costs none of what was kept" {
  set_time_limit(120s)
  tab = open_tab("/")
  leave_room(tab, 650)
  draw_straight_horn(tab)
  tab.click("Trombone")
  tab.set_storage_full(each(false, true))
  tab.click("Hunting horn")
  expect tab.is_visible(failure_notice)
  tab.reload()
  expect lengths_back(tab) == "1,895 mm | 800 mm"
}

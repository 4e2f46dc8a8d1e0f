// Scrolling the page with a finger.
import test_tabs { BrowserTab, css, open_blank_tab }
import ./helpers { choose, easel, text_of }

with test_tabs

fn open_touch_screen(width: Int, height: Int) -> BrowserTab {
  tab = open_blank_tab()
  tab.add_touch_screen()
  tab.visit("/")
  tab.resize(width, height)
  tab.set_frame_rate(4)
  tab
}

fn scrolled(tab: BrowserTab) -> F64 { -tab.bounding_box(css("main")).y }

// The places are in the window. It fails if the finger draws or blows.
fn swipe(tab: BrowserTab, x: F64, from: F64, to: F64) {
  top = scrolled(tab)
  tab.finger_down(css("main"), x, top + from)
  tab.finger_move(css("main"), x, top + to)
  expect tab.count(css(".sounding, .first-line")) == 0
  tab.finger_up()
}

fn is_on_screen(tab: BrowserTab, target: Str, height: Int) -> Bool {
  box = tab.bounding_box(target)
  0.0 <= box.y and box.y + box.height <= F64(height)
}

test "on a phone on its side the picture fits, and swipes beside it reach the rest of the page" {
  set_time_limit(120s)
  (width, height) = each((844, 390), (667, 375), (568, 320))
  tab = open_touch_screen(width, height)
  choose(tab, each("None", "Happy Birthday"))
  expect tab.bounding_box(easel()).height <= F64(height)

  var has_seen_chart = false
  for _ in 0..8 {
    swipe(tab, 44.0, F64(height) - 20.0, 100.0)
    has_seen_chart = has_seen_chart or is_on_screen(tab, css(".current .note:first-child"), height)
  }

  expect has_seen_chart and is_on_screen(tab, css(".trims"), height)
  for _ in 0..8 { swipe(tab, F64(width) - 44.0, 100.0, F64(height) - 20.0) }
  expect scrolled(tab) == 0.0 and text_of(tab, ".length") == "2,530 mm" and tab.is_disabled("Undo")

  tab.finger_down(easel(), 100.0, 60.0)
  tab.finger_move(easel(), 900.0, 60.0)
  tab.finger_up()
  expect text_of(tab, ".length") == "800 mm"
}

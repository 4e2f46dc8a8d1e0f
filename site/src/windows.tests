// How the page fits small windows, and scrolls under a finger.
import test_tabs { BoundingBox, BrowserTab, css, open_tab }
import ./helpers { choose, easel, number_in, open_touch_screen, scrolled, text_of }

with test_tabs

// The places are in the window. It fails if the finger draws or blows.
fn swipe(tab: BrowserTab, x: F64, from: F64, to: F64) {
  top = scrolled(tab)
  tab.finger_down(css("main"), x, top + from)
  tab.finger_move(css("main"), x, top + to)
  expect tab.count(css(".sounding, .first-line")) == 0
  tab.finger_up()
}

fn is_on_screen(tab: BrowserTab, target: Str, height: Int) -> Bool {
  box = tab.bounding_box(target)
  0.0 <= box.y and box.y + box.height <= F64(height)
}

test "on a phone on its side the picture fits, and swipes beside it reach the rest of the page" {
  set_time_limit(120s)
  (width, height) = each((844, 390), (667, 375), (568, 320))
  tab = open_touch_screen(width, height)
  choose(tab, each("None", "Happy Birthday"))
  expect tab.bounding_box(easel()).height <= F64(height)

  var has_seen_chart = false
  for _ in 0..8 {
    swipe(tab, 44.0, F64(height) - 20.0, 100.0)
    has_seen_chart = has_seen_chart or is_on_screen(tab, css(".current .note:first-child"), height)
  }

  expect has_seen_chart and is_on_screen(tab, css(".trims"), height)
  for _ in 0..8 { swipe(tab, F64(width) - 44.0, 100.0, F64(height) - 20.0) }
  expect scrolled(tab) == 0.0 and text_of(tab, ".length") == "2,530 mm" and tab.is_disabled("Undo")

  tab.finger_down(easel(), 100.0, 60.0)
  tab.finger_move(easel(), 900.0, 60.0)
  tab.finger_up()
  expect text_of(tab, ".length") == "800 mm"
}

// The widest gap that some spans leave between 0 and `end`.
fn widest_gap(spans: [(F64, F64)], end: F64) -> F64 {
  var reached = 0.0, widest = 0.0
  for (start, size) in spans.sorted_by(it => it.0) + [(end, 0.0)] {
    widest = max(widest, start - reached)
    reached = max(reached, start + size)
  }

  widest
}

// The widest strip, across the window or down it, that's clear of the boxes.
fn widest_band(boxes: [BoundingBox], width: F64, height: F64, top: F64) -> F64 {
  shown = boxes.filter(it => it.y < top + height and top < it.y + it.height)
  max(
    widest_gap(shown.map(it => (it.x, it.width)), width),
    widest_gap(shown.map(it => (it.y - top, it.height)), height),
  )
}

// The sizes are those of phones, tablets and desktops, and each side of each change of layout.
test "in any window the picture fits, and wherever it's scrolled to a band is clear to swipe in" {
  set_time_limit(120s)
  tab = open_touch_screen(320, 320)
  choose(tab, each("Hunting horn", "Trumpet"))
  choose(tab, each("None", "Happy Birthday"))
  for width in [320, 390, 480, 568, 601, 700, 900, 901, 1100, 1400, 2560] {
    for height in [320, 375, 401, 480, 610, 700, 1130] {
      tab.resize(width, height)
      picture = tab.bounding_box(easel())
      expect picture.height <= F64(height) and 0.0 <= picture.x <= F64(width) - picture.width
      expect picture.height.is_near(0.68 * picture.width, 0.1)

      (boxes, page) = ([picture, tab.bounding_box(css(".pad"))], tab.bounding_box(css("main")))
      var top = page.y
      while top + F64(height) <= page.y + page.height {
        expect widest_band(boxes, F64(width), F64(height), top) >= 44.0
        top += 1.0
      }
    }
  }
}

// Each horn runs along an edge, and its bell sticks out by 80 mm.
test "a swipe beside the picture scrolls, even where the bell sticks out" {
  set_time_limit(120s)
  x = each(28, 972)
  tab = open_touch_screen(568, 320)
  tab.visit("/#horn={x}.100.100.90.{"0".repeat(79)}")
  swipe(tab, 2.0, 300.0, 170.0)
  (picture, bell) = (tab.bounding_box(easel()), tab.bounding_box(css(".bell")))
  top = scrolled(tab)
  y = bell.y + bell.height / 2.0
  swipe(tab, if x == 28 { picture.x - 5.0 } else { picture.x + picture.width + 5.0 }, y, y - 100.0)
  expect scrolled(tab) > top + 50.0 and text_of(tab, ".length") == "400 mm"
  expect bell.x < picture.x - 20.0 or bell.x + bell.width > picture.x + picture.width + 20.0
}

test "the page fits a phone, with three valves and a note playing" {
  tab = open_tab("/")
  tab.resize(360, 740)
  tab.click("Trumpet")
  tab.key_down("p")
  expect not tab.overflows_horizontally(css("html"))
  for selector in ["header", ".panel", ".controls", ".note"] {
    expect not tab.overflows_horizontally(css(selector))
  }
}

test "in a window 320 pixels wide, all of each button at the top and of each trim can be clicked" {
  tab = if each(false, true) { open_touch_screen(320, 640) } else { open_tab("/") }
  tab.resize(320, 640)
  for box in tab.bounding_boxes(css("header button, .trims button")) {
    expect 0.0 <= box.x and box.x + box.width <= 320.0
  }

  expect not tab.overflows_horizontally(css("header, header button, .trims button"))
  tab.click("Surprise me")
  surprise = number_in(tab, ".length")
  for trim in ["Trim 10 mm", "Trim 100 mm"] { tab.click(trim) }
  expect surprise != 2530.0 and number_in(tab, ".length") == surprise - 110.0
}

// The Flare control, and touches on Flare and Slide that the browser takes over.
import test_tabs { BrowserTab, css, open_tab, wait }
import ./helpers { choose, lit_note, open_touch_screen, play, scrolled, text_of }

with test_tabs

test "the flare widens the bell, and can be undone" {
  tab = open_tab("/")
  expect text_of(tab, ".bell-width") == "120 mm bell"
  tab.type("Flare", "0")
  expect text_of(tab, ".bell-width") == "12 mm bell" and tab.attribute(css(".rim"), "ry") == "10"
  tab.click("Undo")
  expect text_of(tab, ".bell-width") == "120 mm bell" and tab.value("Flare") == "80"
}

// `along` goes from 0 at the left end of the track to 1 at its right end.
fn touch(tab: BrowserTab, slider: Str, along: F64) {
  tab.scroll_by(css(".trims"), 0.0, 2000.0)
  tab.finger_down(slider, x_on(tab, slider, along), 8.0)
}

fn drag(tab: BrowserTab, slider: Str, along: F64, down: F64 = 0.0) {
  tab.finger_move(slider, x_on(tab, slider, along), 8.0 + down)
}

fn x_on(tab: BrowserTab, slider: Str, along: F64) -> F64 {
  2.0 + along * (tab.bounding_box(slider).width - 4.0)
}

// The sliders are near the foot of the page, so the finger can't go much further than this.
fn scroll_from(tab: BrowserTab, slider: Str, along: F64) {
  touch(tab, slider, along)
  before = scrolled(tab)
  drag(tab, slider, along, down: 70.0)
  tab.finger_up()
  expect scrolled(tab) < before - 40.0
}

fn bell(tab: BrowserTab) -> Text { text_of(tab, ".bell-width") }

test "a scroll that starts on Flare leaves the bell as it was, and a drag along it is one step" {
  tab = open_touch_screen(390, 844)
  for along in [0.0, 1.0] {
    scroll_from(tab, "Flare", along)
    expect bell(tab) == "120 mm bell" and tab.texts(css(".note-name"))[0] == "B1"
    expect tab.is_disabled("Undo") and tab.stored_keys(:local).is_empty()
  }

  tab.reload()
  expect bell(tab) == "120 mm bell"
  touch(tab, "Flare", 0.5)
  drag(tab, "Flare", 1.0)
  tab.finger_up()
  expect bell(tab) == "213 mm bell"
  tab.click("Undo")
  expect bell(tab) == "120 mm bell" and tab.is_disabled("Undo")
}

test "a scroll that starts on Slide leaves it in" {
  tab = open_touch_screen(390, 844)
  tab.click("Trombone")
  for along in [0.0, 1.0] {
    scroll_from(tab, "Slide", along)
    expect text_of(tab, ".slide-out") == "0 mm out"
  }
}

test "a scroll that starts on Slide keeps a tune's place, and one on Flare starts it over" {
  tab = open_touch_screen(390, 844)
  choose(tab, "Taps")
  play(tab, "EE")
  scroll_from(tab, "Slide", 0.3)
  wait(300ms)
  expect lit_note(tab) == 3 and text_of(tab, ".slide-out") == "0 mm out"
  scroll_from(tab, "Flare", 0.3)
  wait(300ms)
  expect lit_note(tab) == 1 and bell(tab) == "120 mm bell" and tab.is_disabled("Undo")
}

test "a drag of Flare that's canceled is dropped, and the tune and the trims go by the old bell" {
  tab = open_touch_screen(390, 844)
  choose(tab, "Hunting horn")
  choose(tab, "Happy Birthday")
  touch(tab, "Flare", 0.8)
  drag(tab, "Flare", 0.2)
  wait(300ms)
  expect bell(tab) != "120 mm bell"
  tab.cancel_touch()
  wait(300ms)
  expect bell(tab) == "120 mm bell" and text_of(tab, ".fitting").ends_with(": A3, C4, E4, F4.")
  expect text_of(tab, ".offer p").starts_with("A valve of 415 mm")
  tab.tap("Trim 10 mm")
  expect text_of(tab, ".length") == "3,360 mm" and bell(tab) == "120 mm bell"
  tab.tap("Undo")
  expect text_of(tab, ".length") == "3,370 mm" and bell(tab) == "120 mm bell"
}

type Takeover = scroll | other_finger_scrolling | canceled_press | canceled_drag

fn touch_and_lose(tab: BrowserTab, slider: Str, along: F64, takeover: Takeover) {
  if takeover == :other_finger_scrolling { return touch_during_scroll(tab, slider, along) }
  touch(tab, slider, along)
  if takeover == :scroll { drag(tab, slider, along, down: 64.0) }
  if takeover == :canceled_drag { drag(tab, slider, 0.1) }
  if takeover == :scroll { tab.finger_up() } else { tab.cancel_touch() }
}

fn touch_during_scroll(tab: BrowserTab, slider: Str, along: F64) {
  tab.scroll_by(css(".trims"), 0.0, 2000.0)
  tab.finger_down(css(".keyboard"), 20.0, 0.0, finger: 2)
  tab.finger_move(css(".keyboard"), 20.0, 40.0, finger: 2)
  tab.finger_down(slider, x_on(tab, slider, along), 8.0)
  tab.finger_up(finger: 2)
  tab.finger_up()
}

// All that's shown or saved.
fn state_of(tab: BrowserTab) -> List<Text> {
  saved = tab.stored_keys(:local).map(key => tab.stored(:local, key) else "")
  [tab.screen(), tab.value("Flare"), tab.value("Slide")] + saved
}

test "a touch that the browser takes over changes nothing, and the slider works as ever after it" {
  set_time_limit(120s)
  (slider, takeover) = (each("Flare", "Slide"), each(Takeover.all))
  tab = open_touch_screen(390, 844)
  for label in ["Trombone", "Trumpet", "Undo"] { tab.click(label) }
  for way in ["tap", "drag", "key", "type"] {
    before = state_of(tab)
    touch_and_lose(tab, slider, 0.6, takeover)
    expect state_of(tab) == before

    match way {
      "tap" => touch(tab, slider, 1.0)
      "drag" => {
        touch(tab, slider, 0.5)
        drag(tab, slider, 0.0)
      }
      "key" => tab.press_in(slider, "end")
      else => tab.type(slider, "0")
    }

    if way is "tap" | "drag" { tab.finger_up() }
    expect tab.value(slider)
      == tab.attribute(slider, if way is "tap" | "key" { "max" } else { "min" })
  }

  tab.click("Undo")
  expect text_of(tab, ".length") == if slider == "Flare" { "1,895 mm" } else { "2,530 mm" }
  expect bell(tab) == "120 mm bell"
}

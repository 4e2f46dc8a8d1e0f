// The cattle, as they hear the horn.
import test_tabs { BrowserTab, css, open_tab, wait }
import ./helpers { text_of }

with test_tabs

fn open_pasture() -> BrowserTab {
  tab = open_tab("/")
  tab.set_frame_rate(10)
  tab
}

fn hold(tab: BrowserTab, key: Str, time: Duration = 700ms) {
  tab.key_down(key)
  wait(time)
  tab.key_up(key)
}

// How far down the picture a cow is. Her transform begins "translate(X Y)".
fn y_of(tab: BrowserTab, cow: Str) -> F64 {
  transform = tab.attribute(css(".cow.cow-{cow}"), "transform") else panic("she has no transform")
  (place, _) = transform.cut(')')
  (place.cut(' ').1 else "").to_float() else panic("her transform has another form")
}

test "the cattle graze in silence, come closer to any note, and drift back" {
  tab = open_pasture()
  wait(3s)
  expect y_of(tab, "fern") == 498.0 and tab.count(css(".is-grazing")) == 7

  // That's a B flat, which is nobody's note.
  hold(tab, "u", time: 2s)
  expect tab.count(css(".is-approaching")) == 7 and 518.0 < y_of(tab, "fern") < 524.0
  wait(20s)
  expect y_of(tab, "fern") == 498.0 and tab.count(css(".is-grazing")) == 7
}

test "a cow comes home to her own note, and the chart then stops marking it" {
  tab = open_pasture()
  expect text_of(tab, ".calls.cow-greta") == "G3 | G4 | G1 | G4"
  hold(tab, "e")
  expect tab.count(css(".cow-greta.is-trotting")) == 1 and tab.count(css(".is-trotting")) == 1
  expect text_of(tab, ".wish.cow-greta") == "♥" and tab.count(css(".calls.cow-greta")) == 0
  wait(5s)
  expect text_of(tab, ".is-home") == "Greta" and y_of(tab, "greta") == 650.0
  expect tab.is_visible("1 of 7 cows home")
}

test "the first horn can call the whole herd with its valve and slide, and they can be let out" {
  set_time_limit(120s)
  tab = open_pasture()
  for key in ["q", "w", "e", "t", "o"] { hold(tab, key) }
  tab.click("Valve 1")
  hold(tab, "e")
  wait(5s)
  expect tab.is_visible("6 of 7 cows home") and text_of(tab, ".wish") == "A"
  tab.type("Slide", "80")
  hold(tab, "r")
  wait(5s)
  expect tab.is_visible("The whole herd is home. Well blown!") and tab.count(css(".calls")) == 0

  tab.click("Let them out")
  wait(15s)
  expect tab.count(css(".is-grazing")) == 7
    and tab.is_visible("Hold a cow’s own note to call her home")
}

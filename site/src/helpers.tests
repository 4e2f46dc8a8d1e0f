import test_tabs { BrowserTab, css, role }

pub fn easel() -> Text { role(:img, "Your horn") }

// Presses at the first point of the picture and drags through the rest, without letting go.
pub fn start_stroke(tab: BrowserTab, points: [(Int, Int)]) {
  for i, point in points {
    tab.point_at(easel(), F64(point.0), F64(point.1))
    if i == 0 { tab.pointer_down() }
  }
}

pub fn draw(tab: BrowserTab, points: [(Int, Int)]) {
  start_stroke(tab, points)
  tab.pointer_up()
}

// A meter of straight tube is too wide for the picture, so this has 800 mm, from (100, 50).
pub fn draw_straight_horn(tab: BrowserTab) { draw(tab, [(100, 50), (900, 50)]) }

pub fn text_of(tab: BrowserTab, selector: Str) -> Text { tab.texts(css(selector)).join(" | ") }

// The number that an element's text begins with, such as the 2530 of "2,530 mm".
pub fn number_in(tab: BrowserTab, selector: Str) -> F64 {
  (number, _) = text_of(tab, selector).cut(' ')
  number.replace(",", "").to_float() else panic("{selector} doesn't begin with a number")
}

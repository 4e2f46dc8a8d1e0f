// What the page's tests share. Places in the picture are in its millimeters.
import test_tabs { BrowserTab, css, open_blank_tab, open_tab, role, wait }
import ./rules/point { Point }

pub fn easel() -> Text { role(:img, "Your horn") }

// Presses at the first point of the picture and drags through the rest, without letting go.
pub fn start_stroke(tab: BrowserTab, points: [(Int, Int)]) {
  for i, point in points {
    tab.point_at(easel(), F64(point.0), F64(point.1))
    if i == 0 { tab.pointer_down() }
  }
}

pub fn draw(tab: BrowserTab, points: [(Int, Int)]) {
  start_stroke(tab, points)
  tab.pointer_up()
}

// It runs to the right from (100, 60), which is clear sky above each ready-made horn.
pub fn draw_straight_horn(tab: BrowserTab, length: Int = 800) {
  draw(tab, [(100, 60), (100 + length, 60)])
}

// The address of a straight horn, in the older form of link that doesn't give its size.
pub fn straight_horn_link(length: Int) -> Text {
  "/#horn=100.50.80.0." + "0".repeat(length / 5 - 1)
}

// Clicks "Copy link", and gives the address that it copied.
pub fn copy_link(tab: BrowserTab) -> Text {
  tab.click("Copy link")
  fragment = tab.copied()?.cut('#').1 else panic("no link was copied")
  "/#{fragment}"
}

// Opens an address in a browser that has nothing saved.
pub fn open_as_friend(address: Str) -> BrowserTab { open_tab(address, browser: "friend") }

fn pixels_per_millimeter(tab: BrowserTab) -> F64 { tab.bounding_box(easel()).width / 1000.0 }

// The top left and bottom right corners of each element, as places in the picture.
pub fn corners(tab: BrowserTab, selector: Str) -> List<Point> {
  (picture, scale) = (tab.bounding_box(easel()), pixels_per_millimeter(tab))
  tab.bounding_boxes(css(selector)).flat_map(box => {
    corner = Point { x: box.x - picture.x, y: box.y - picture.y }
    [corner, corner + Point { x: box.width, y: box.height }].map(it => it / scale)
  })
}

pub fn middle_of(tab: BrowserTab, selector: Str) -> Point {
  [first, last] = corners(tab, selector) else panic("there isn't just one {selector}")
  (first + last) / 2.0
}

// Points at a place in the picture, and fails unless what's on top there is within `selector`.
pub fn point_on(tab: BrowserTab, selector: Str, place: Point) {
  offset = (place - corners(tab, selector)[0]) * pixels_per_millimeter(tab)
  tab.point_at(css(selector), offset.x, offset.y)
}

pub fn text_of(tab: BrowserTab, selector: Str) -> Text { tab.texts(css(selector)).join(" | ") }

// The number that an element's text begins with, such as the 2530 of "2,530 mm".
pub fn number_in(tab: BrowserTab, selector: Str) -> F64 {
  (number, _) = text_of(tab, selector).cut(' ')
  number.replace(",", "").to_float() else panic("{selector} doesn't begin with a number")
}

// Where each note's dot is along the keyboard.
pub fn dots(tab: BrowserTab) -> List<F64> {
  tab.bounding_boxes(css(".keyboard circle")).map(it => it.x)
}

// Every way to change the horn, apart from Undo and Redo.
pub type Change =
  | sample
  | surprise
  | stroke
  | added_valve
  | removed_valve
  | bell
  | flare
  | flare_keys
  | trim

// A trumpet that each Change can be made to.
pub fn choose_two_valves(tab: BrowserTab) {
  tab.click("Trumpet")
  tab.click("Remove valve 2")
}

pub fn make(tab: BrowserTab, change: Change) {
  match change {
    :sample => tab.click("Trombone")
    :surprise => tab.click("Surprise me")
    :stroke => draw_straight_horn(tab)
    :added_valve => draw(tab, [(250, 185), (250, 40), (320, 40)])
    :removed_valve => tab.click("Remove valve 1")
    :bell => draw(tab, [(920, 109), (965, 109), (965, 300)])
    :flare => tab.type("Flare", "30")
    :flare_keys => {
      tab.focus("Flare")
      for key in ["left", "left", "left", "right"] { tab.press(key) }
    }
    :trim => tab.click("Trim 10 mm")
  }
}

// Clicks a button that changes the horn or the tune, and waits for the workers to answer.
pub fn choose(tab: BrowserTab, label: Str) {
  tab.click(label)
  wait(50ms)
}

// Playing a whole tune takes many frames, so there are few of them.
pub fn open_lesson(horn: Str, tune: Str) -> BrowserTab {
  tab = open_tab("/")
  tab.set_frame_rate(4)
  choose(tab, horn)
  choose(tab, tune)
  tab
}

// Moves the pointer to a note of the chart. Columns count from 0, and partials from 1.
pub fn point_at_note(tab: BrowserTab, column: Int, partial: Int) {
  pad = tab.bounding_box(css(".pad"))
  x = (F64(column) + 0.5) / F64(tab.count(css(".column"))) * pad.width
  tab.point_at(css(".pad"), x, (10.5 - F64(partial)) / 10.0 * pad.height)
}

// Presses and lets go of each of these keys.
pub fn play(tab: BrowserTab, letters: Str) {
  for letter in letters.replace(" ", "").lower_ascii().chars { tab.press("{letter}") }
}

// Which of the row's notes is lit, from 1.
pub fn lit_note(tab: BrowserTab) -> Int {
  expect tab.count(css(".tune-note[aria-current]")) == 1
  tab.count(css(".tune-note")) - tab.count(css(".tune-note[aria-current] ~ .tune-note"))
}

pub fn open_touch_screen(width: Int, height: Int) -> BrowserTab {
  tab = open_blank_tab()
  tab.add_touch_screen()
  tab.visit("/")
  tab.resize(width, height)
  tab.set_frame_rate(4)
  tab
}

pub fn scrolled(tab: BrowserTab) -> F64 { -tab.bounding_box(css("main")).y }

// What's shown of the horn, and then of each that Undo brings back.
pub fn undo_all(tab: BrowserTab, selector: Str = ".length, .adds, .note") -> List<Text> {
  var horns = List<Text>()
  loop {
    horns.push(text_of(tab, selector))
    if tab.is_disabled("Undo") { return horns }
    tab.press("ctrl+z")
  }
}

pub fn lengths_back(tab: BrowserTab) -> Text { undo_all(tab, selector: ".length").join(" | ") }

// Trimming the bell.
import test_tabs { BrowserTab, css, open_tab, wait }
import ./helpers {
  choose, copy_link, draw, draw_straight_horn, easel, lit_note, open_as_friend, open_lesson,
  open_touch_screen, play, start_stroke, straight_horn_link, text_of,
}

with test_tabs

fn open_sample(label: Str) -> BrowserTab {
  tab = open_tab("/")
  tab.click(label)
  tab
}

fn length(tab: BrowserTab) -> Text { text_of(tab, ".length") }
fn place_of(tab: BrowserTab, selector: Str) -> Text? { tab.attribute(css(selector), "transform") }

// A horn with no valves has one column, whose notes read like "F4 −31¢".
fn tunings(tab: BrowserTab) -> List<Text> {
  (names, cents) = (tab.texts(css(".note-name")), tab.texts(css(".cents")))
  List.filled_by(names.size, i => "{names[i]} {cents[i]}")
}

fn start_of_horn(tab: BrowserTab) -> List<Text?> {
  first_coil = tab.attribute(css(".tube > :first-child .air"), "d")
  [place_of(tab, ".horn"), place_of(tab, ".mouthpiece"), first_coil]
}

test "10 mm off the Hunting horn sharpens it, moves nothing else, and is saved and shared" {
  tab = open_sample("Hunting horn")
  before = start_of_horn(tab)
  expect tunings(tab)[6] == "F4 −31¢" and tunings(tab)[9] == "B4 −5¢"
  tab.click("Trim 10 mm")
  expect length(tab) == "3,360 mm" and tunings(tab)[6] == "F4 −25¢" and tunings(tab)[9] == "B4 +0¢"
  expect start_of_horn(tab) == before and text_of(tab, ".bell-width") == "120 mm bell"

  notes = text_of(tab, ".note")
  tab.reload()
  expect text_of(tab, ".note") == notes
    and text_of(open_as_friend(copy_link(tab)), ".note") == notes
}

test "a trim fits the tune again and starts it over, and so does its Undo" {
  set_time_limit(120s)
  tab = open_lesson("Hunting horn", "Happy Birthday")
  untrimmed = "As written. 4 pitches are missing: A3, C4, E4, F4."
  play(tab, "RR")
  expect text_of(tab, ".fitting") == untrimmed and lit_note(tab) == 4
  choose(tab, "Trim 10 mm")
  expect text_of(tab, ".fitting") == "As written. 3 pitches are missing: A3, C4, E4."
  expect lit_note(tab) == 1
  choose(tab, "Undo")
  expect text_of(tab, ".fitting") == untrimmed
}

test "a trim stops Listen" {
  tab = open_lesson("Hunting horn", "Happy Birthday")
  tab.click("Listen")
  wait(100ms)
  expect text_of(tab, ".playing") == "G3"
  choose(tab, "Trim 10 mm")
  expect text_of(tab, ".playing") == "" and tab.is_visible("Listen")
}

test "a trim that's refused leaves the tune's place, and Listen, as they were" {
  tab = open_tab("/")
  draw_straight_horn(tab, length: 400)
  tab.set_frame_rate(4)
  choose(tab, "Taps")
  play(tab, text_of(tab, ".tune-note[aria-current] kbd"))
  expect lit_note(tab) == 2
  tab.click("Listen")
  choose(tab, "Trim 10 mm")
  expect tab.is_visible("Stop")
  tab.click("Stop")
  expect lit_note(tab) == 2
}

test "a held note follows a trim, and the bell can be pulled from its new place" {
  tab = open_tab("/")
  draw_straight_horn(tab)
  tab.key_down("r")
  expect text_of(tab, ".playing") == "A♭5" and text_of(tab, ".detail").ends_with("8 cents flat")
  tab.click("Trim 100 mm")
  expect text_of(tab, ".playing") == "B♭5" and text_of(tab, ".detail").ends_with("23 cents sharp")
  expect place_of(tab, ".bell") == "translate(800 60) rotate(0)"
  tab.key_up("r")

  draw(tab, [(790, 60), (940, 60)])
  pulled = text_of(tab, ".note")
  expect length(tab) == "850 mm"
  draw(tab, [(100, 300), (950, 300)])
  expect place_of(tab, ".bell") == "translate(950 300) rotate(0)"
    and text_of(tab, ".note") == pulled
}

test "half the tube is an octave higher, and 400 mm can't be trimmed" {
  tab = open_tab("/")
  draw_straight_horn(tab)
  octave_up = tunings(tab).map(note => {
    (name, some(cents)) = note.cut(' ') else panic("a note has no cents")
    "{name[..name.size - 1]}{Char(name[name.size - 1] + 1)} {cents}"
  })

  for _ in 0..4 { tab.click("Trim 100 mm") }
  expect length(tab) == "400 mm" and tunings(tab) == octave_up
  for amount in ["10 mm", "100 mm"] {
    tab.click("Trim {amount}")
    expect length(tab) == "400 mm" and tunings(tab) == octave_up
    expect tab.is_visible("There isn’t {amount} to spare. A horn needs 40 cm of tube.")
  }

  tab.click("Undo")
  expect length(tab) == "500 mm"
}

test "a trim isn't made in part, and the keyboard can make one after another" {
  tab = open_tab("/")
  draw_straight_horn(tab, length: 450)
  tab.click("Trim 100 mm")
  expect length(tab) == "450 mm"
  expect tab.is_visible("There isn’t 100 mm to spare. A horn needs 40 cm of tube.")
  tab.focus("Flare")
  tab.press("tab")
  tab.press("enter")
  expect length(tab) == "440 mm" and tab.is_focused("Trim 10 mm")
  tab.press("space")
  expect length(tab) == "430 mm" and tab.is_focused("Trim 10 mm")
}

test "a trim that would put a valve in the bell is refused, and Redo is still there" {
  tab = open_tab("/")
  draw_straight_horn(tab)
  draw(tab, [(200, 60), (200, 200), (260, 200)])
  draw(tab, [(700, 60), (700, 200), (640, 200)])
  tab.click("Trim 10 mm")
  tab.click("Undo")
  before = (tab.stored(:local, "horn"), tab.stored(:local, "steps"))
  tab.click("Trim 100 mm")
  expect tab.is_visible("There isn’t 100 mm to spare. The bell would reach valve 2.")
  expect (tab.stored(:local, "horn"), tab.stored(:local, "steps")) == before
  expect length(tab) == "800 mm" and text_of(tab, ".casing") == "1 | 2" and tab.is_enabled("Redo")
}

// The slide ends 860 mm along, so the tube needs 1,015 mm.
test "a trim that would put the slide in the bell is refused" {
  tab = open_sample("Trombone")
  for _ in 0..9 { tab.click("Trim 100 mm") }
  expect length(tab) == "1,095 mm" and tab.attribute("Slide", "max") == "250"
  expect tab.is_visible("There isn’t 100 mm to spare. The bell would reach the slide.")
  for _ in 0..9 { tab.click("Trim 10 mm") }
  expect length(tab) == "1,015 mm"
}

test "a trim leaves the valves and slide as held, and Undo, a reload and a link keep every note" {
  set_time_limit(120s)
  tab = open_sample("Trumpet")
  tab.click("Valve 3")
  tab.type("Slide", "120")
  whole = text_of(tab, ".note")
  tab.click("Trim 100 mm")
  trimmed = text_of(tab, ".note")
  expect length(tab) == "2,875 mm" and text_of(tab, ".casing.down") == "3" and trimmed != whole
  tab.click("Trim 10 mm")
  tab.click("Undo")
  expect text_of(tab, ".note") == trimmed and length(tab) == "2,875 mm"

  tab.reload()
  for reopened in [tab, open_as_friend(copy_link(tab))] {
    reopened.type("Slide", "120")
    expect text_of(reopened, ".note") == trimmed
  }

  tab.click("Undo")
  expect text_of(tab, ".note") == whole
}

// The strokes are a new horn, a loop and a pull of the bell.
test "a trim abandons a stroke, even if it's then refused" {
  set_time_limit(120s)
  stroke = each([(100, 300), (700, 300)], [(200, 60), (200, 300)], [(540, 60), (900, 60)])
  (button, trimmed, undone) =
    each(("Trim 10 mm", "440 mm", "450 mm"), ("Trim 100 mm", "450 mm", "2,530 mm"))

  tab = open_tab("/")
  draw_straight_horn(tab, length: 450)
  start_stroke(tab, stroke)
  tab.press_in(button, "enter")
  tab.point_at(easel(), 900.0, 500.0)
  tab.pointer_up()
  expect length(tab) == trimmed and tab.count(css(".casing")) == 0
  tab.click("Undo")
  expect length(tab) == undone
}

test "a note that's held at the mouthpiece goes on, and follows the trim" {
  tab = open_tab("/")
  draw_straight_horn(tab)
  start_stroke(tab, [(72, 60), (72, 190)])
  expect text_of(tab, ".playing") == "A♭5"
  tab.press_in("Trim 100 mm", "enter")
  expect text_of(tab, ".playing") == "B♭5"
}

test "on a phone a tap trims once, even while another finger holds a note, and a scroll doesn't" {
  tab = open_touch_screen(320, 640)
  tab.click("Hunting horn")
  tab.tap("Trim 100 mm")
  expect length(tab) == "3,270 mm"
  tab.finger_down(css(".pad"), 20.0, tab.bounding_box(css(".pad")).height * 0.85)
  tab.finger_down("Trim 10 mm", 10.0, 10.0, finger: 2)
  tab.finger_up(finger: 2)
  expect length(tab) == "3,260 mm" and text_of(tab, ".playing") == "A♭2"
  expect text_of(tab, ".detail").ends_with("45 cents flat")
  tab.finger_up()

  tab.finger_down("Trim 10 mm", 10.0, 10.0)
  tab.finger_move("Trim 10 mm", 10.0, -100.0)
  tab.finger_up()
  expect length(tab) == "3,260 mm"
}

test "on a phone, the notices that refuse one trim don't cover the other" {
  tab = open_touch_screen(320, 640)
  tab.click("Hunting horn")
  tab.visit(straight_horn_link(450))
  for _ in 0..3 { tab.tap("Trim 100 mm") }
  expect tab.count(css(".toast")) == 3
  expect tab.bounding_boxes(css(".toast"))
    .all(it => not it.overlaps(tab.bounding_box(css(".trims"))))
  tab.tap("Trim 10 mm")
  expect length(tab) == "440 mm"
}

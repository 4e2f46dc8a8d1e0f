import test_tabs { css, open_tab }
import ./helpers {
  draw, draw_straight_horn, easel, number_in, open_touch_screen, start_stroke, text_of,
}

with test_tabs

test "each ready-made horn is drawn with its valves and its slide" {
  tab = open_tab("/")
  expect tab.texts(css(".casing")) == ["1"] and tab.count(css(".brace")) == 1
  tab.click("Trumpet")
  expect tab.texts(css(".casing")) == ["1", "2", "3"] and tab.count(css(".detour")) == 3
  tab.click("Hunting horn")
  expect tab.count(css(".casing")) == 0 and tab.count(css(".brace")) == 0
}

test "a stroke becomes a horn of its length, with its mouthpiece and bell at its ends" {
  tab = open_tab("/")
  draw_straight_horn(tab)
  expect text_of(tab, ".length") == "800 mm"
  expect tab.attribute(css(".mouthpiece"), "transform") == "translate(100 60) rotate(0)"
  expect tab.attribute(css(".bell"), "transform") == "translate(900 60) rotate(0)"
  expect tab.count(css(".casing")) == 0 and tab.count(css(".brace")) == 0
}

test "a stroke that crosses itself is one tube of its whole length, with no valve" {
  tab = open_tab("/")

  // That's 1,900 mm, less a little for each of its three rounded corners.
  draw(tab, [(100, 500), (700, 500), (700, 100), (300, 100), (300, 600)])
  expect 1850.0 < number_in(tab, ".length") <= 1900.0
  expect tab.count(css(".casing")) == 0 and tab.count(css(".brace")) == 0
}

test "a hairpin gets a slide, and a V doesn't" {
  tab = open_tab("/")
  draw(tab, [(100, 50), (600, 50), (600, 120), (100, 120)])
  expect tab.count(css(".brace")) == 1
  draw(tab, [(100, 300), (600, 400), (100, 500)])
  expect tab.count(css(".brace")) == 0
}

test "a click or a short stroke keeps the old horn, and says why" {
  tab = open_tab("/")
  start_stroke(tab, [(100, 50), (400, 50)])
  expect tab.count(css(".first-line")) == 1
  tab.pointer_up()
  expect text_of(tab, ".length") == "2,530 mm" and tab.is_disabled("Undo")
  expect tab.count(css(".first-line")) == 0
  expect tab.is_visible("Hold and draw a longer line. A horn needs 40 cm of tube.")
}

test "a loop that's pulled from the tube is a valve, and there's room for three" {
  tab = open_tab("/")
  draw_straight_horn(tab)
  for x in [200, 350, 500] { draw(tab, [(x, 60), (x, 200), (x + 60, 200)]) }
  expect tab.texts(css(".casing")) == ["1", "2", "3"] and text_of(tab, ".length") == "800 mm"
  expect tab.attribute(css(".casing.valve-2"), "transform") == "translate(350 60) rotate(0)"

  draw(tab, [(650, 60), (650, 600)])
  expect tab.count(css(".casing")) == 3 and text_of(tab, ".length") == "800 mm"
  expect tab.is_visible("A horn has room for three valves. Remove one to draw another.")
}

test "pulling the bell draws more tube, and keeps the valves" {
  tab = open_tab("/")
  draw_straight_horn(tab, length: 500)
  draw(tab, [(200, 60), (200, 200)])
  draw(tab, [(580, 60), (880, 60)])
  expect text_of(tab, ".length") == "800 mm" and tab.count(css(".casing")) == 1
}

test "a click on the bell or the tube changes nothing" {
  tab = open_tab("/")
  draw_straight_horn(tab)
  draw(tab, [(880, 60)])
  draw(tab, [(300, 60)])
  tab.click("Undo")
  expect text_of(tab, ".length") == "2,530 mm" and tab.is_disabled("Undo")
  tab.click("Redo")
  expect text_of(tab, ".length") == "800 mm" and tab.is_disabled("Redo")
}

test "a scribble stops growing at twelve meters, and says so" {
  tab = open_tab("/")
  start_stroke(tab, List.filled_by(17, i => (50 + 900 * (i % 2), 40 + 35 * i)))
  expect text_of(tab, ".hint") == "That's all the brass there is. Let go to keep it."
  tab.pointer_up()
  expect text_of(tab, ".length") == "12,000 mm"
}

test "a second finger doesn't spoil a stroke, and an interrupted one is dropped" {
  tab = open_tab("/")
  tab.finger_down(easel(), 100.0, 50.0)
  tab.finger_down(easel(), 100.0, 600.0, finger: 2)
  tab.finger_move(easel(), 700.0, 600.0, finger: 2)
  tab.finger_up(finger: 2)
  tab.finger_move(easel(), 900.0, 50.0)
  expect text_of(tab, ".length") == "800 mm"
  tab.cancel_touch()
  expect text_of(tab, ".length") == "2,530 mm" and tab.is_disabled("Undo")
}

test "the first screen invites a drawing, until there is one" {
  tab = open_tab("/")
  expect tab.count(css(".invitation")) == 1
  tab.click("Surprise me")
  expect tab.count(css(".invitation")) == 0
}

test "each surprise is a different tangle" {
  tab = open_tab("/")
  tab.click("Surprise me")
  first = number_in(tab, ".length")
  tab.click("Surprise me")
  expect first > 1200.0 and number_in(tab, ".length") != first
}

test "the page fits a phone, with three valves and a note playing" {
  tab = open_tab("/")
  tab.resize(360, 740)
  tab.click("Trumpet")
  tab.key_down("p")
  expect not tab.overflows_horizontally(css("html"))
  for selector in ["header", ".panel", ".controls", ".note"] {
    expect not tab.overflows_horizontally(css(selector))
  }
}

test "nothing that's done at random makes the page panic" {
  set_time_limit(120s)
  tab = open_tab("/")
  tab.set_frame_rate(4)
  tab.run_random_steps(60)
}

test "a loop that has used all the brass is kept, wherever it's let go" {
  tab = open_tab("/")
  draw(tab, [(40, 40), (600, 40)])
  start_stroke(tab, [
    (80, 40), (80, 640), (200, 640), (200, 100), (130, 100), (130, 600), (50, 600), (50, 80),
    (500, 80), (40, 60),
  ])

  expect text_of(tab, ".hint") == "That's all the brass there is. Let go to keep it."
  detour = number_in(tab, ".adds")
  tab.point_at(easel(), 970.0, 650.0)
  tab.pointer_up()
  expect tab.count(css(".casing")) == 1 and number_in(tab, ".adds") == detour
}

// The pull draws a tighter hairpin than the slide's, which doesn't take over while that's out.
test "a click on the bell changes nothing, even if it was last pulled with the slide out" {
  tab = open_tab("/")
  tab.click("Trumpet")
  tab.type("Slide", "250")
  draw(tab, [(920, 109), (965, 109), (965, 600), (915, 600), (915, 200), (300, 200)])
  notes = text_of(tab, ".note")
  tab.type("Slide", "0")
  draw(tab, [(310, 200)])
  tab.type("Slide", "250")
  expect text_of(tab, ".note") == notes
  tab.click("Undo")
  expect text_of(tab, ".length") == "2,755 mm"
}

test "in a window 320 pixels wide, all of each button at the top and of each trim can be clicked" {
  tab = if each(false, true) { open_touch_screen(320, 640) } else { open_tab("/") }
  tab.resize(320, 640)
  for box in tab.bounding_boxes(css("header button, .trims button")) {
    expect 0.0 <= box.x and box.x + box.width <= 320.0
  }

  expect not tab.overflows_horizontally(css("header, header button, .trims button"))
  tab.click("Surprise me")
  surprise = number_in(tab, ".length")
  for trim in ["Trim 10 mm", "Trim 100 mm"] { tab.click(trim) }
  expect surprise != 2530.0 and number_in(tab, ".length") == surprise - 110.0
}

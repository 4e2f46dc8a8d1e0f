// Pulling the bell: which presses do it, and what it does to the notes and the slide.
import test_tabs { BrowserTab, css, open_tab }
import ./helpers {
  copy_link, dots, draw, draw_straight_horn, easel, number_in, open_as_friend, point_on,
  start_stroke, text_of,
}
import ./rules/point { Point }

with test_tabs

test "pulling the bell draws more tube, and keeps the valves" {
  tab = open_tab("/")
  draw_straight_horn(tab, length: 500)
  draw(tab, [(200, 60), (200, 200)])
  draw(tab, [(580, 60), (880, 60)])
  expect text_of(tab, ".length") == "800 mm" and tab.count(css(".casing")) == 1
}

test "a click on the bell or the tube changes nothing" {
  tab = open_tab("/")
  draw_straight_horn(tab)
  draw(tab, [(880, 60)])
  draw(tab, [(300, 60)])
  tab.click("Undo")
  expect text_of(tab, ".length") == "2,530 mm" and tab.is_disabled("Undo")
  tab.click("Redo")
  expect text_of(tab, ".length") == "800 mm" and tab.is_disabled("Redo")
}

// The pull draws a tighter hairpin than the slide's, which doesn't take over while that's out.
test "a click on the bell changes nothing, even if it was last pulled with the slide out" {
  tab = open_tab("/")
  tab.click("Trumpet")
  tab.type("Slide", "250")
  draw(tab, [(920, 109), (965, 109), (965, 600), (915, 600), (915, 200), (300, 200)])
  notes = text_of(tab, ".note")
  tab.type("Slide", "0")
  draw(tab, [(310, 200)])
  tab.type("Slide", "250")
  expect text_of(tab, ".note") == notes
  tab.click("Undo")
  expect text_of(tab, ".length") == "2,755 mm"
}

test "lengthening a plain pipe by a quarter lowers its notes by a fifth of their frequency" {
  tab = open_tab("/")
  draw_straight_horn(tab, length: 640)
  tab.type("Flare", "0")
  expect tab.texts(css(".hertz"))[..2] == ["134 Hz", "402 Hz"]
  draw(tab, [(735, 60), (895, 60)])
  expect tab.texts(css(".hertz"))[..2] == ["107 Hz", "322 Hz"]
}

// The trumpet's bell is at (924, 109). The stroke has a tighter hairpin than the slide's.
test "no note rises as the bell is pulled, with valves down and the slide out" {
  tab = open_tab("/")
  tab.click("Trumpet")
  tab.click("Valve 1")
  tab.click("Valve 2")
  tab.type("Slide", "250")
  first = dots(tab)
  var last = first
  start_stroke(tab, [(920, 109)])
  for (x, y) in [
    (925, 109), (930, 109), (965, 109), (965, 600), (915, 600), (915, 200), (300, 200),
  ] {
    tab.point_at(easel(), F64(x), F64(y))
    now = dots(tab)
    expect now.size == 80 and every i in 0..80 { now[i] <= last[i] }
    last = now
  }

  tab.pointer_up()
  expect every i in 0..80 { last[i] < first[i] }
  expect text_of(tab, ".casing.down") == "1 | 2" and text_of(tab, ".slide-out") == "250 mm out"
  notes = text_of(tab, ".note")
  tab.reload()
  tab.type("Slide", "250")
  expect text_of(tab, ".note") == notes
}

// Returns the notes with the slide fully out. The trombone's bell is at (620, 164) to begin with.
fn pull_trombone_to(tab: BrowserTab, length: Int, slide: Str) -> List<Text> {
  tab.type("Slide", "0")
  from = number_in(tab, ".length").to_int() else panic("there's no length")
  tab.type("Slide", slide)
  draw(tab, [(615 + from - 1895, 164), (615 + length - 1895, 164)])
  tab.type("Slide", "250")
  expect text_of(tab, ".length") == "{(length + 500).with_commas()} mm"
  tab.texts(css(".note"))
}

test "a slide that was in while the bell was pulled gives lower notes, as if it had been out" {
  set_time_limit(120s)
  tab = open_tab("/")
  tab.click("Trombone")
  expect pull_trombone_to(tab, 1960, "0")[0].starts_with("B♭1 +29¢")
  before = dots(tab)
  notes = pull_trombone_to(tab, 1965, "0")
  after = dots(tab)
  expect notes[0].starts_with("B♭1 +26¢") and after.size == 10
  expect every i in 0..10 { after[i] < before[i] }

  link = copy_link(tab)
  tab.reload()
  for reopened in [tab, open_as_friend(link)] {
    reopened.type("Slide", "250")
    expect reopened.texts(css(".note")) == notes
  }

  tab.click("Trombone")
  _ = pull_trombone_to(tab, 1960, "250")
  expect pull_trombone_to(tab, 1965, "250") == notes
}

fn travel(tab: BrowserTab) -> Text? { tab.attribute("Slide", "max") }

fn draw_short_slide(tab: BrowserTab) {
  draw(tab, [(60, 60), (200, 60), (200, 130), (60, 130), (60, 250), (200, 250)])
}

test "a hairpin with more travel takes over from a slide that's in, and not one that's out" {
  (slide_out, expected) = each(("0", "250"), ("30", "90"))
  tab = open_tab("/")
  draw_short_slide(tab)
  expect travel(tab) == "90"
  tab.type("Slide", slide_out)
  draw(tab, [(200, 250), (700, 250), (700, 330), (150, 330), (150, 430), (400, 430)])
  expect travel(tab) == expected and tab.value("Slide") == slide_out
}

// A second finger, or the keyboard, can work the slide's control in the middle of a stroke.
test "a slide that's moved out while the bell is being pulled stays out" {
  tab = open_tab("/")
  draw_short_slide(tab)
  start_stroke(tab, [(200, 250), (400, 250)])
  tab.press_in("Slide", "end")
  for (x, y) in [(700, 250), (700, 330), (150, 330), (150, 430), (400, 430)] {
    tab.point_at(easel(), F64(x), F64(y))
  }

  tab.pointer_up()
  expect travel(tab) == "90" and tab.value("Slide") == "90"
}

// Its bell is at (500, 350), and faces its first stretch.
fn open_bell_facing_tube() -> BrowserTab {
  tab = open_tab("/")
  draw_straight_horn(tab)
  draw(tab, [(100, 400), (900, 400), (900, 100), (500, 100), (500, 350)])
  expect text_of(tab, ".length") == "1,710 mm"
  tab
}

test "a loop that's pulled from tubing in front of the bell is a valve" {
  (flare, x) = each(("80", 500), ("100", 450), ("100", 550))
  tab = open_bell_facing_tube()
  tab.type("Flare", flare)
  point_on(tab, ".tube", Point { x: F64(x), y: 400.0 })
  expect text_of(tab, ".hint") == "Pull a loop out of the tube to add a valve here."
  draw(tab, [(x, 400), (x, 560), (x + 60, 560)])
  expect text_of(tab, ".adds") == "+360 mm" and text_of(tab, ".length") == "1,710 mm"
}

test "the bell is pulled by its mouth, across tubing that's in front of it" {
  tab = open_bell_facing_tube()
  draw(tab, [(500, 350), (500, 560), (560, 560)])
  expect text_of(tab, ".length") == "1,970 mm" and tab.count(css(".casing")) == 0
}

test "the bell's mouth pulls it even where it covers tubing" {
  tab = open_bell_facing_tube()
  draw(tab, [(500, 350), (500, 390)])
  point_on(tab, ".bell", Point { x: 500.0, y: 400.0 })
  expect text_of(tab, ".hint") == "Pull the bell to draw more tube."
  draw(tab, [(500, 400), (500, 600)])
  expect text_of(tab, ".length") == "1,950 mm" and tab.count(css(".casing")) == 0
}

test "the clear sky just around the bell's mouth pulls it, and the sky beyond doesn't" {
  tab = open_tab("/")
  draw_straight_horn(tab, length: 500)
  draw(tab, [(100, 300), (600, 300)])
  draw(tab, [(640, 300), (840, 300)])
  expect text_of(tab, ".length") == "700 mm"
  tab.click("Undo")
  draw(tab, [(700, 300), (900, 300)])
  expect text_of(tab, ".length") == "500 mm"
  expect tab.is_visible("Hold and draw a longer line. A horn needs 40 cm of tube.")
}

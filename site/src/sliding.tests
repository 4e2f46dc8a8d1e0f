import test_tabs { BrowserTab, css, open_tab }
import ./helpers { copy_link, dots, draw, easel, number_in, open_as_friend, start_stroke, text_of }

with test_tabs

// Returns the notes with the slide fully out. The trombone's bell is at (620, 164) to begin with.
fn pull_trombone_to(tab: BrowserTab, length: Int, slide: Str) -> List<Text> {
  tab.type("Slide", "0")
  from = number_in(tab, ".length").to_int() else panic("there's no length")
  tab.type("Slide", slide)
  draw(tab, [(615 + from - 1895, 164), (615 + length - 1895, 164)])
  tab.type("Slide", "250")
  expect text_of(tab, ".length") == "{(length + 500).with_commas()} mm"
  tab.texts(css(".note"))
}

test "a slide that was in while the bell was pulled gives lower notes, as if it had been out" {
  set_time_limit(120s)
  tab = open_tab("/")
  tab.click("Trombone")
  expect pull_trombone_to(tab, 1960, "0")[0].starts_with("B♭1 +29¢")
  before = dots(tab)
  notes = pull_trombone_to(tab, 1965, "0")
  after = dots(tab)
  expect notes[0].starts_with("B♭1 +26¢") and after.size == 10
  expect every i in 0..10 { after[i] < before[i] }

  link = copy_link(tab)
  tab.reload()
  for reopened in [tab, open_as_friend(link)] {
    reopened.type("Slide", "250")
    expect reopened.texts(css(".note")) == notes
  }

  tab.click("Trombone")
  _ = pull_trombone_to(tab, 1960, "250")
  expect pull_trombone_to(tab, 1965, "250") == notes
}

fn travel(tab: BrowserTab) -> Text? { tab.attribute("Slide", "max") }

fn draw_short_slide(tab: BrowserTab) {
  draw(tab, [(60, 60), (200, 60), (200, 130), (60, 130), (60, 250), (200, 250)])
}

test "a hairpin with more travel takes over from a slide that's in, and not one that's out" {
  (pull, expected) = each(("0", "250"), ("30", "90"))
  tab = open_tab("/")
  draw_short_slide(tab)
  expect travel(tab) == "90"
  tab.type("Slide", pull)
  draw(tab, [(200, 250), (700, 250), (700, 330), (150, 330), (150, 430), (400, 430)])
  expect travel(tab) == expected and tab.value("Slide") == pull
}

// A second finger, or the keyboard, can work the slide's control in the middle of a stroke.
test "a slide that's moved out while the bell is being pulled stays out" {
  tab = open_tab("/")
  draw_short_slide(tab)
  start_stroke(tab, [(200, 250), (400, 250)])
  tab.press_in("Slide", "end")
  for (x, y) in [(700, 250), (700, 330), (150, 330), (150, 430), (400, 430)] {
    tab.point_at(easel(), F64(x), F64(y))
  }

  tab.pointer_up()
  expect travel(tab) == "90" and tab.value("Slide") == "90"
}

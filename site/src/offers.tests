// The valve that the page offers for a tune.
import test_tabs { BrowserTab, becomes_true, css, open_tab, wait }
import ./helpers {
  choose, copy_link, easel, lit_note, number_in, open_as_friend, open_lesson, play, start_stroke,
  text_of,
}

with test_tabs

const accept = "Fit this valve"

// The length that's offered, and how many pitches it would leave missing.
fn offered(tab: BrowserTab) -> (F64, Int) {
  text = text_of(tab, ".offer p")
  ["A", "valve", "of", length, "mm", "would", "leave", missing, ..] =
    text.words().list() else panic("there's no offer")
  millimeters = length.replace(",", "").to_float() else panic("there's no length")
  (millimeters, if missing == "none" { 0 } else { missing.to_int() else panic("no count") })
}

fn missing_count(tab: BrowserTab) -> Int { Set.of(tab.texts(css(".is-missing .pitch"))).size }

test "no valve is offered when no note is missing" {
  tab = open_lesson("Curly", "Taps")
  expect text_of(tab, ".offer") == "" and not tab.is_visible(accept)
}

test "the Hunting horn's valve for Twinkle is an ordinary one, which leaves nothing missing" {
  set_time_limit(120s)
  tab = open_lesson("Hunting horn", "Twinkle, Twinkle")
  expect text_of(tab, ".fitting") == "Moved up 2 semitones. 2 pitches are missing: E4, F♯4."
  (open_notes, (length, missing)) = (tab.texts(css(".note")), offered(tab))
  expect length.is_near(660.0, 25.0) and missing == 0
  play(tab, "YY")
  choose(tab, accept)
  expect text_of(tab, ".fitting").ends_with("Nothing is missing.") and missing_count(tab) == 0
  expect lit_note(tab) == 1 and text_of(tab, ".offer") == ""
  chart = tab.texts(css(".note"))
  expect chart.size == 20 and chart[..10] == open_notes and text_of(tab, ".length") == "3,370 mm"
  tab.click("Valve 1")
  expect number_in(tab, ".length") == 3370.0 + length

  friend = open_as_friend(copy_link(tab))
  tab.reload()
  expect friend.texts(css(".note")) == chart and tab.texts(css(".note")) == chart
  tab.click("Undo")
  expect tab.texts(css(".note")) == open_notes and tab.count(css(".casing")) == 0
}

test "the valves for Happy Birthday each leave fewer missing, and can be seen and clicked" {
  set_time_limit(120s)
  tab = open_lesson("Hunting horn", "Happy Birthday")
  expect text_of(tab, ".fitting") == "As written. 4 pitches are missing: A3, C4, E4, F4."
  while missing_count(tab) > 0 {
    (before, (_, promised)) = (missing_count(tab), offered(tab))
    choose(tab, accept)
    expect promised < before and missing_count(tab) == promised
  }

  picture = tab.bounding_box(easel())
  for box in tab.bounding_boxes(css(".detour, .casing")) {
    expect picture.x <= box.x and box.x + box.width <= picture.x + picture.width
    expect picture.y <= box.y and box.y + box.height <= picture.y + picture.height
  }

  for number in 1..=tab.count(css(".casing")) {
    tab.click(css(".casing.valve-{number}"))
    expect tab.count(css(".casing.down")) == number
  }
}

test "the offer of a valve goes as soon as the horn or the tune changes" {
  tab = open_lesson("Hunting horn", "Twinkle, Twinkle")
  expect tab.is_visible(accept)
  if each(true, false) { tab.click("Happy Birthday") } else { tab.type("Flare", "60") }

  // The tune is fitted first, and a valve is then looked for.
  expect not tab.is_visible(accept)
  expect becomes_true(1s, () => tab.is_visible("Looking for a valve that would help…"))
  expect not tab.is_visible(accept)
  wait(50ms)
  (_, promised) = offered(tab)
  choose(tab, accept)
  expect missing_count(tab) == promised
}

test "the valve on offer is for the last of several quick changes" {
  set_time_limit(120s)
  tab = open_lesson("Hunting horn", "Happy Birthday")
  for label in ["Twinkle, Twinkle", "Surprise me", "Taps", "Undo", "Twinkle, Twinkle"] {
    tab.click(label)
    wait(15ms)
  }

  wait(50ms)
  expect offered(tab).0.is_near(660.0, 25.0)
}

test "no valve is offered in the middle of a stroke" {
  tab = open_lesson("Curly", "Taps")
  start_stroke(tab, [(100, 60), (900, 60)])
  wait(1s)
  expect missing_count(tab) == 1 and text_of(tab, ".offer") == ""
  tab.pointer_up()
  wait(50ms)
  expect offered(tab).1 == 0
}

// A straight horn of 9.1 m, with as many small valves as are asked for.
fn long_horn(valves: Int) -> Text {
  loops = List.filled_by(valves, i => "~{100 + 100 * i}.0.{"t".repeat(17)}")
  "/#horn=100.60.87.0.{"0".repeat(1819)}{loops.join("")}"
}

test "the page says if no valve helps, or if there's no room" {
  set_time_limit(120s)

  // It goes round one circle, and its bell covers all of that.
  coil = "/#horn=500.60.80.0.{"b".repeat(1199)}"
  (link, reason) = each(
    (long_horn(0), "No valve of 80 to 1,000 mm would help."),
    (long_horn(3), "There’s no room for another valve, since this horn has three."),
    (coil, "There’s no room for a valve that’s clear of this horn’s other parts."),
  )

  tab = open_tab(link)
  choose(tab, if link == long_horn(0) { "Taps" } else { "Happy Birthday" })
  expect text_of(tab, ".offer") == reason
}

test "a tune can be chosen, and each valve accepted, by keyboard" {
  set_time_limit(120s)
  tab = open_lesson("Hunting horn", "None")
  for key in ["tab", "tab", "tab", "tab", "space"] { tab.press(key) }
  wait(50ms)
  for key in ["tab", "tab"] { tab.press(key) }
  expect tab.is_focused("Listen")
  for _ in 0..2 {
    tab.press("tab")
    expect tab.is_focused(accept)
    tab.press("enter")
    wait(50ms)
  }

  expect tab.count(css(".casing")) == 2 and missing_count(tab) == 0
}

test "on a phone, the chart doesn't move as an offer comes and goes" {
  set_time_limit(120s)
  tab = open_lesson("Hunting horn", "Hot Cross Buns")
  tab.resize(320, 640)
  top = tab.bounding_box(css(".panel")).y - tab.bounding_box(easel()).y
  choose(tab, "Happy Birthday")
  expect tab.bounding_box(css(".panel")).y - tab.bounding_box(easel()).y == top
  expect not tab.bounding_box(css(".fitting")).overlaps(tab.bounding_box(css(".offer p")))
  tab.tap(accept)
  expect tab.count(css(".casing")) == 1
}

test "nothing that's done at random during a lesson makes the page panic" {
  set_time_limit(120s)
  open_lesson("Hunting horn", "Happy Birthday").run_random_steps(40)
}

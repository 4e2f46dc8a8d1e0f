// Choosing a tune, and the row that shows how to play it.
import test_tabs { BrowserTab, css, open_tab, wait }
import ./helpers {
  choose, copy_link, draw_straight_horn, easel, lit_note, open_lesson, play, start_stroke, text_of,
}
import ./rules/samples { Sample }
import ./rules/tunes { Tune }

with test_tabs

// Each different note of the row, in the order that they first come.
fn ways(tab: BrowserTab) -> Text {
  var found = List<Text>()
  for note in tab.texts(css(".tune-note")) {
    if not found.has(note) { found.push(note) }
  }

  found.join(" | ")
}

test "there's no tune at first, and one isn't saved, linked or undone" {
  tab = open_tab("/")
  expect tab.count(css(".lesson")) == 0 and text_of(tab, ".tunes [aria-pressed=true]") == "None"
  choose(tab, "Taps")
  expect tab.count(css(".tune-note")) == 24 and text_of(tab, ".tunes [aria-pressed=true]") == "Taps"
  expect tab.is_disabled("Undo") and tab.stored_keys(:local).is_empty()
  choose(tab, "None")
  expect tab.count(css(".lesson")) == 0

  choose(tab, "Taps")
  tab.visit(copy_link(tab))
  tab.reload()
  expect tab.count(css(".lesson")) == 0
}

test "on Curly, Taps stays as written, all open and with the slide in" {
  tab = open_lesson("Curly", "Taps")
  expect tab.texts(css(".pitch")).join(" ")
    == "G3 G3 C4 G3 C4 E4 G3 C4 E4 G3 C4 E4 G3 C4 E4 C4 E4 G4 E4 C4 G3 G3 G3 C4"
  expect ways(tab) == "G3 E | C4 R | E4 T | G4 Y"
  expect text_of(tab, ".fitting") == "As written. Nothing is missing."
}

test "on a line of 800 mm, Taps moves up 20 semitones, and its C6 is missing" {
  tab = open_lesson("Curly", "Taps")
  draw_straight_horn(tab)
  wait(50ms)
  expect ways(tab) == "E♭5 E | A♭5 R | C6 missing | E♭6 Y" and tab.count(css(".is-missing")) == 6
  expect text_of(tab, ".fitting") == "Moved up 20 semitones. 1 pitch is missing: C6."
}

test "on the Trumpet, Twinkle moves down 1, where it needs no slide" {
  tab = open_lesson("Trumpet", "Twinkle, Twinkle")
  expect ways(tab).replace(" with valve", "")
    == "B3 R 3 | F♯4 Y 1 2 | A♭4 I 1 2 3 | E4 Y 1 3 | E♭4 Y 1 2 3 | C♯4 T 1 3"
  expect text_of(tab, ".fitting") == "Moved down 1 semitone. Nothing is missing."
}

test "on the Trombone, Happy Birthday has the same row wherever the slide is" {
  tab = open_lesson("Trombone", "None")
  tab.type("Slide", each("0", "173", "250"))
  choose(tab, "Happy Birthday")
  expect ways(tab).replace(" slide", "")
    == "C4 E | D4 R 173 mm | F4 R | E4 R 52 mm | G4 T 100 mm | C5 Y | A4 T | B♭4 Y 131 mm"
  expect text_of(tab, ".fitting") == "Moved up 5 semitones. Nothing is missing."
}

test "an earlier horn's or tune's notes aren't shown while the new ones are worked out" {
  tab = open_lesson("Curly", "Taps")
  tab.click(each("Trumpet", "Hot Cross Buns"))
  expect ways(tab) == "" and text_of(tab, ".fitting") == "Fitting the tune to this horn…"
}

test "the tune is fitted in the middle of a stroke once the pen rests, and again if it's dropped" {
  tab = open_lesson("Curly", "Taps")
  picture = tab.bounding_box(easel())
  start_stroke(tab, [(100, 60), (900, 60)])
  expect ways(tab) == "" and tab.bounding_box(easel()) == picture
  wait(300ms)
  expect ways(tab).starts_with("E♭5 E") and tab.bounding_box(easel()) == picture
  tab.press("escape")
  wait(50ms)
  expect ways(tab).starts_with("G3 E")
}

test "the buttons stay where they are when a tune is chosen, and the page fits its window" {
  set_time_limit(120s)
  (width, height) = each((1280, 800), (920, 900), (360, 740), (320, 640))
  tab = open_lesson("Trumpet", "None")
  tab.resize(width, height)
  before = tab.bounding_box("Happy Birthday")
  choose(tab, "Happy Birthday")
  expect tab.bounding_box("Happy Birthday") == before
  for selector in ["html", ".tunes", ".lesson", ".tune-note"] {
    expect not tab.overflows_horizontally(css(selector))
  }
}

test "Happy Birthday's D4 on the Trombone is R, with Slide reading the row's 173 mm" {
  tab = open_lesson("Trombone", "Happy Birthday")
  play(tab, "EE")
  expect text_of(tab, ".tune-note[aria-current]") == "D4 R slide 173 mm"
  tab.type("Slide", "173")
  expect text_of(tab, ".slide-out") == "173 mm out"
  tab.key_down("r")
  expect text_of(tab, ".playing") == "D4" and lit_note(tab) == 4
  expect text_of(tab, ".length") == "2,241 mm"
  tab.key_up("r")
  for (note, key, figure) in [("E4", "r", "52"), ("G4", "t", "100"), ("B♭4", "y", "131")] {
    tab.type("Slide", figure)
    tab.key_down(key)
    expect text_of(tab, ".playing") == note and text_of(tab, ".slide-out") == "{figure} mm out"
    tab.key_up(key)
  }

  tab.press_in("Slide", "end")
  expect text_of(tab, ".slide-out") == "250 mm out" and text_of(tab, ".length") == "2,395 mm"
}

// The first number in a text, or 0 if it has none.
fn figure_in(text: Str) -> Int {
  text.words().list().filter_map(word => word.to_int()).first() else 0
}

// Finds the place as a learner would, going only by what Slide reads.
fn move_slide_until_it_reads(tab: BrowserTab, figure: Int) {
  var low = 0, high = tab.attribute("Slide", "max")?.to_int() else panic("Slide has no end")
  while figure_in(text_of(tab, ".slide-out")) != figure and low <= high {
    middle = if figure == 0 { 0 } else { (low + high) / 2 }
    tab.type("Slide", "{middle}")
    is_short = figure_in(text_of(tab, ".slide-out")) < figure
    if is_short { low = middle + 1 } else { high = middle - 1 }
  }
}

test "each note of a tune sounds within 30 cents, when it's played by what the page shows" {
  set_time_limit(120s)
  tab = open_lesson(each(Sample.curly, :trumpet, :trombone).label, each(Tune.all).label)
  var tried = Set<Text>()
  for i, shown in tab.texts(css(".tune-note")) {
    if tried.has(shown) or shown.ends_with("missing") { continue }
    tried.add(shown)
    note = ".tune-note:nth-child({i + 1})"
    move_slide_until_it_reads(tab, figure_in(text_of(tab, "{note} small")))
    keys = tab.texts(css("{note} .fingers b")) + [text_of(tab, "{note} kbd").lower_ascii()]
    for key in keys { tab.key_down(key) }
    expect text_of(tab, ".playing") == text_of(tab, "{note} .pitch")
    expect figure_in(text_of(tab, ".sounding .cents").replace("−", "").replace("¢", "")) <= 30
    for key in keys { tab.key_up(key) }
  }

  expect tried.size >= 3
}

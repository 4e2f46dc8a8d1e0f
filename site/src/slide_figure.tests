// The one figure that a tune's row and the Slide control give for the slide's place.
import test_tabs { BrowserTab, css }
import ./helpers { lit_note, open_lesson, play, text_of }
import ./rules/samples { Sample }
import ./rules/tunes { Tune }

with test_tabs

test "Happy Birthday's D4 on the Trombone is R, with Slide reading the row's 173 mm" {
  tab = open_lesson("Trombone", "Happy Birthday")
  play(tab, "EE")
  expect text_of(tab, ".tune-note[aria-current]") == "D4 R slide 173 mm"
  tab.type("Slide", "173")
  expect text_of(tab, ".slide-out") == "173 mm out"
  tab.key_down("r")
  expect text_of(tab, ".playing") == "D4" and lit_note(tab) == 4
  expect text_of(tab, ".length") == "2,241 mm"
  tab.key_up("r")
  for (note, key, figure) in [("E4", "r", "52"), ("G4", "t", "100"), ("B♭4", "y", "131")] {
    tab.type("Slide", figure)
    tab.key_down(key)
    expect text_of(tab, ".playing") == note and text_of(tab, ".slide-out") == "{figure} mm out"
    tab.key_up(key)
  }

  tab.press_in("Slide", "end")
  expect text_of(tab, ".slide-out") == "250 mm out" and text_of(tab, ".length") == "2,395 mm"
}

// The first number in a text, or 0 if it has none.
fn figure_in(text: Str) -> Int {
  text.words().list().filter_map(word => word.to_int()).first() else 0
}

// Finds the place as a learner would, going only by what Slide reads.
fn move_slide_until_it_reads(tab: BrowserTab, figure: Int) {
  var low = 0, high = tab.attribute("Slide", "max")?.to_int() else panic("Slide has no end")
  while figure_in(text_of(tab, ".slide-out")) != figure and low <= high {
    middle = if figure == 0 { 0 } else { (low + high) / 2 }
    tab.type("Slide", "{middle}")
    is_short = figure_in(text_of(tab, ".slide-out")) < figure
    if is_short { low = middle + 1 } else { high = middle - 1 }
  }
}

test "each note of a tune sounds within 30 cents, when it's played by what the page shows" {
  set_time_limit(120s)
  tab = open_lesson(each(Sample.curly, :trumpet, :trombone).label, each(Tune.all).label)
  var tried = Set<Text>()
  for i, shown in tab.texts(css(".tune-note")) {
    if tried.has(shown) or shown.ends_with("missing") { continue }
    tried.add(shown)
    note = ".tune-note:nth-child({i + 1})"
    move_slide_until_it_reads(tab, figure_in(text_of(tab, "{note} small")))
    keys = tab.texts(css("{note} .fingers b")) + [text_of(tab, "{note} kbd").lower_ascii()]
    for key in keys { tab.key_down(key) }
    expect text_of(tab, ".playing") == text_of(tab, "{note} .pitch")
    expect figure_in(text_of(tab, ".sounding .cents").replace("−", "").replace("¢", "")) <= 30
    for key in keys { tab.key_up(key) }
  }

  expect tried.size >= 3
}

// The one figure that a tune's row and the Slide control give for the slide's place.
import test_tabs
import ./helpers { lit_note, open_lesson, play, text_of }

with test_tabs

test "Happy Birthday's D4 on the Trombone is R, with Slide reading the row's 173 mm" {
  tab = open_lesson("Trombone", "Happy Birthday")
  play(tab, "EE")
  expect text_of(tab, ".tune-note[aria-current]") == "D4 R slide 173 mm"
  tab.type("Slide", "173")
  expect text_of(tab, ".slide output") == "173 mm out"
  tab.key_down("r")
  expect text_of(tab, ".playing") == "D4" and lit_note(tab) == 4
  expect text_of(tab, ".length") == "2,241 mm"
  tab.key_up("r")
  for (note, key, figure) in [("E4", "r", "52"), ("G4", "t", "100"), ("B♭4", "y", "131")] {
    tab.type("Slide", figure)
    tab.key_down(key)
    expect text_of(tab, ".playing") == note and text_of(tab, ".slide output") == "{figure} mm out"
    tab.key_up(key)
  }

  tab.press_in("Slide", "end")
  expect text_of(tab, ".slide output") == "250 mm out" and text_of(tab, ".length") == "2,395 mm"
}

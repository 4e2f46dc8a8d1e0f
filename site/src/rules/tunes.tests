import ./pitch { key_name }

fn written(tune: Tune) -> Text { tune.notes().map(note => key_name(note.0)).join(" ") }

test "the tunes are as they're written" {
  expect written(:hot_cross_buns) == "E4 D4 C4 E4 D4 C4 C4 C4 C4 C4 D4 D4 D4 D4 E4 D4 C4"
  expect written(:taps) == "G3 G3 C4 G3 C4 E4 G3 C4 E4 G3 C4 E4 G3 C4 E4 C4 E4 G4 E4 C4 G3 G3 G3 C4"
  expect written(:twinkle) == "C4 C4 G4 G4 A4 A4 G4 F4 F4 E4 E4 D4 D4 C4"
  expect written(:happy_birthday)
    == "G3 G3 A3 G3 C4 B3 G3 G3 A3 G3 D4 C4 G3 G3 G4 E4 C4 B3 A3 F4 F4 E4 C4 D4 C4"
}

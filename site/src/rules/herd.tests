fn hear(edit cow: Cow, milliseconds: Int, heard: Int?) {
  for _ in 0..milliseconds / 50 { cow.advance(50, heard) }
}

test "a cow comes part of the way to another's note, waits, and goes back to graze" (name: Name) {
  var cow = Cow(name)
  hear(edit cow, 15_000, name.degree + 1)
  expect cow.distance == 22_000 and cow.doing() == :listening
  hear(edit cow, 8000, none)
  expect cow.distance == 22_000
  hear(edit cow, 12_000, none)
  expect cow == Cow(name)
}

test "half a second of a cow's own note brings her home, and she stays until she's let out" (
  name: Name,
) {
  var cow = Cow(name)
  hear(edit cow, 500, name.degree)
  hear(edit cow, 60_000, none)
  expect cow.doing() == :home
  cow.let_out()
  hear(edit cow, 15_000, none)
  expect cow == Cow(name)
}

test "touching on a cow's note again and again doesn't call her" {
  var cow = Cow(:elsie)
  for _ in 0..10 {
    hear(edit cow, 300, 4)
    hear(edit cow, 50, 5)
  }

  expect not cow.is_called
}

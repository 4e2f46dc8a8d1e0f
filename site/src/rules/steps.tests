import ./helpers { Plan }
import ./samples { Sample }

const shown = Sample.curly.horn()

fn saved(horns: [Horn]) -> Text {
  var steps = Steps.read("")
  for horn in horns { steps.record(horn) }
  steps.lines().join("\n")
}

// Oldest first.
fn horns_in(text: Str) -> List<Horn> {
  var steps = Steps.read(text), found = List<Horn>()
  while steps.can_undo() { found.push(steps.undo(shown) else panic("Undo was offered")) }
  found.reversed()
}

type Plans = List<(Plan, u8)> where it.size <= 3

test "saved steps give each horn back whole and in order, even one whose bell was pulled" (
  plans: Plans,
) {
  horns = plans.map(((plan, pulled_by)) => {
    var horn = plan.horn()
    horn.lengthen_to(horn.tube.then(Int(pulled_by)), :keep_slide)
    horn
  })

  expect horns_in(saved(horns)) == horns
}

test "the latest hundred steps are kept" {
  horns =
    List.filled_by(101, i => Plan { steps: 80 + i, flare: 80, hairpin: none, loops: [] }.horn())
  expect horns_in(saved(horns)) == horns[1..]
}

test "a step that's cut or changed is dropped, and the others are kept" (place: u16, letter: Char) {
  (first, damaged, last) = (Sample.trumpet.horn(), Sample.trombone.horn(), shown)
  line = saved([damaged])
  at = Int(place) % line.size
  for wrong in [line[..at], line[at + 1..], "{line[..at]}{letter}{line[at + 1..]}"] {
    if wrong.lines().has(line) { continue }
    expect horns_in("{saved([last])}\n{wrong}\n{saved([first])}") == [first, last]
  }
}

test "nonsense gives no steps" (text: Text) {
  expect horns_in(text).is_empty() and horns_in("0 \n0\n \n").is_empty()
}

test "one Undo after a trim gives the horn before it, and Redo gives the trimmed one" (
  plan: Plan,
  are_long: [Bool; 3],
) {
  var horn = plan.horn(), steps = Steps.read("")
  for is_long in are_long {
    before = copy horn
    if horn.trim(if is_long { 20 } else { 2 }) is not none { continue }
    steps.record(before)
    expect steps.undo(horn) == before and steps.redo(before) == horn
  }
}

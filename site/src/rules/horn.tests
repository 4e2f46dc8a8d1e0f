import ./helpers { DetourSteps, Percent, Plan, every_fingering, ring, straight }
import ./pitch { Pitch }
import ./samples { Sample }

fn horn_of(tube: Pipe, flare: Flare = usual_flare) -> Horn {
  Horn.of(Point {}, tube, flare: flare) else panic("the tube is too short or too long")
}

fn open_names(horn: Horn) -> Text {
  horn.notes(Fingering {}).map(note => Pitch.of(note).name()).join(" ")
}

test "a horn of 2.53 meters plays a bugle's notes in C" {
  expect open_names(horn_of(Pipe(0).then(505))).ends_with(" C3 G3 C4 E4 G4 B♭4 C5 D5 E5")
}

test "with no flare, it has only the odd harmonics of a plain pipe" {
  expect horn_of(Pipe(0).then(199), flare: 0).notes(Fingering {})[..3] == [85_750, 257_250, 428_750]
}

test "a tube is from 0.4 to 12 meters long" {
  expect Horn.of(Point {}, Pipe(0).then(78)) is none
  expect Horn.of(Point {}, Pipe(0).then(2400)) is none
  expect horn_of(Pipe(0).then(79)).length(Fingering {}) == 400
  expect horn_of(Pipe(0).then(2399)).length(Fingering {}) == 12_000
}

test "a horn takes three valves, and none in its bell" {
  var horn = horn_of(Pipe(0).then(199))
  expect not horn.add_valve(170, ring(40))
  expect not horn.add_valve(20, Pipe(0).then(14))
  for at in [0, 50, 169] { expect horn.add_valve(at, ring(20 + at)) }
  expect not horn.add_valve(20, ring(40))
  expect horn.length(Fingering { valves: [true, false, true] }) == 1000 + 100 + 945

  horn.remove_valve(0)
  expect horn.length(Fingering { valves: [true, false, true] }) == 1000 + 350
}

test "a slide adds twice as much as it's out, as far as it goes" {
  horn = horn_of(Pipe(0).then(49).then(20, 180).then(130))
  expect horn.length(Fingering { slide: 70 }) == 1140
  expect horn.length(Fingering { slide: 900 }) == 1500
  expect horn_of(Pipe(0).then(199)).length(Fingering { slide: 70 }) == 1000
}

test "a lengthened horn keeps its valves, and may gain a slide" {
  var horn = horn_of(Pipe(0).then(99))
  expect horn.add_valve(20, ring(40)) and horn.slide is none
  horn.lengthen_to(horn.tube.then(20, 180).then(100), each(SlideChoice.all))
  expect horn.length(Fingering { valves: [true, false, false] }) == 1300 and horn.slide is not none
}

test "the notes rise from partial to partial, and a valve lowers each of them" (
  steps: TubeSteps,
  flare: Flare,
  place: Percent,
  detour: DetourSteps,
) {
  var horn = horn_of(Pipe(0).then(steps - 1), flare: flare)
  expect horn.add_valve(steps * place / 100, ring(detour))
  open = horn.notes(Fingering {})
  pressed = horn.notes(Fingering { valves: [true, false, false] })
  for i in 0..partial_count {
    expect pressed[i] < open[i] and (i == 0 or open[i - 1] < open[i])
  }
}

fn is_all_lower(horn: Horn, more: Fingering, less: Fingering) -> Bool {
  (low, high) = (horn.notes(more), horn.notes(less))
  every i in 0..partial_count { low[i] < high[i] }
}

// The proofs only say that a note is never higher, and that a harder one is never lower.
test "whatever else is held, the notes rise, and a valve or the slide lowers each of them" (
  plan: Plan,
  valves: [Bool; 3],
  slide: u8,
) {
  (horn, held) = (plan.horn(), Fingering { valves, slide })
  notes = horn.notes(held)
  expect every i in 1..partial_count { notes[i - 1] < notes[i] }
  if horn.slide_out(held) >= 50 { expect is_all_lower(horn, held, Fingering { valves }) }
  for i in 0..horn.valves.size {
    var lifted = copy held
    lifted.valves[i] = false
    if valves[i] { expect is_all_lower(horn, held, lifted) }
  }
}

// Added tubing makes its section longer than the rest.
fn longer_sections(horn: Horn, fingering: Fingering) -> List<(Int, Int)> {
  var found = List<(Int, Int)>()
  for i, section in horn.bore(fingering) {
    added = (section.length - horn.tube.length()) / 100
    if added != 0 { found.push((i, added)) }
  }

  found
}

// The slide's legs begin at steps 2 and 111 of 200.
test "tubing is added as far along as it was fitted, even once the bell is pulled" {
  var horn = horn_of(Pipe(40).then(1, -20).then(1, -20).then(49).then(10, 180).then(138))
  expect horn.add_valve(150, ring(40))
  held = Fingering { valves: [true, false, false], slide: 30 }
  expect longer_sections(horn, held) == [(1, 30), (55, 30), (75, 200)]
  horn.lengthen_to(horn.tube.then(200), :keep_slide)
  expect horn.add_valve(150, ring(60))
  expect longer_sections(horn, Fingering { ..held, valves: [true, true, false] })
    == [(1, 30), (37, 300), (55, 30), (75, 200)]
}

// Pulls the bell a step at a time, and returns how many times any note failed to fall.
fn notes_that_stay(edit horn: Horn, steps: Int, slide_out: Size) -> Int {
  var count = 0
  for _ in 0..steps {
    before = copy horn
    horn.lengthen_to(horn.tube.then(1), if slide_out > 0 { :keep_slide } else { :best_slide })
    for fingering in every_fingering(slide_out) {
      (was, now) = (before.notes(fingering), horn.notes(fingering))
      for i in 0..partial_count {
        if now[i] >= was[i] { count += 1 }
      }
    }
  }

  count
}

// Notes once rose at 2,295 mm and at 1,075 mm, where a valve moved to a narrower section.
test "each step that the bell is pulled lowers every note, with any valves down" {
  var trumpet = Sample.trumpet.horn(), short = horn_of(straight(200))
  expect short.add_valve(30, ring(60))
  expect notes_that_stay(edit trumpet, 20, 0) == 0 and notes_that_stay(edit short, 20, 0) == 0
}

test "each step that the bell is pulled lowers every note, with the slide out" {
  var trombone = Sample.trombone.horn()
  expect notes_that_stay(edit trombone, 20, 250) == 0
}

test "a longer hairpin takes over as the slide, unless the old one is to be kept" {
  first = horn_of(straight(20).then(20, 180).then(20).then(30, -90))
  tube = first.tube.then(50).then(20, 180).then(50).then(60, 200)
  var best = copy first, kept = copy first
  best.lengthen_to(tube, :best_slide)
  kept.lengthen_to(tube, :keep_slide)
  expect best.slide?.travel() == 250 and kept.slide?.travel() == 90 and kept.tube == tube
}

test "a hairpin with the same travel doesn't take over, though its bend is tighter" {
  first = horn_of(straight(60).then(30, 180).then(100))
  var horn = copy first
  horn.lengthen_to(first.tube.then(10, -180).then(160), :best_slide)
  expect horn.slide == first.slide and find_slide(horn.tube)?.bend_start != first.slide?.bend_start
}

type LegSteps = Int where 10 <= it <= 60
type Zigzag = List<(LegSteps, LegSteps)> where it.size <= 3

// The model looks at every length of the tube in turn.
test "a horn gets a slide, or one with more travel, as soon as its tube offers it" (turns: Zigzag) {
  var horn = horn_of(straight(80)), tube = straight(80), expected: Slide? = none
  for i, (bend, leg) in turns {
    tube = tube.then(bend, if i % 2 == 0 { 180 } else { -180 }).then(leg)
  }

  tube = tube.then(40, 300)
  var growing = straight(80)
  for i in 80..tube.steps() {
    growing.add_step(tube.headings[i] - tube.headings[i - 1])
    offered = find_slide(growing)
    if (offered?.travel() else 0) > (expected?.travel() else 0) { expected = offered }
  }

  horn.lengthen_to(tube, :best_slide)
  expect horn.slide == expected
}

test "a trim leaves the start of the tube, down to 400 mm" {
  var horn = horn_of(straight(80).then(22, 90))
  expect horn.trim(20) is none and horn.tube == straight(80).then(2, 8)
  expect horn.trim(20) == :too_short and horn.trim(2) is none and horn.tube == straight(80)
  expect horn.trim(1) == :too_short and horn.trim(500) == :too_short and horn.tube == straight(80)
}

// With 178 steps, the bell starts at step 151.
test "a trim stops where a valve would be in the bell, until that valve is removed" {
  var horn = horn_of(straight(200))
  expect horn.add_valve(20, ring(40)) and horn.add_valve(150, ring(40))
  expect horn.trim(22) is none and horn.trim(1) == :valve_in_bell(1)
  expect horn.trim(60) == :valve_in_bell(1) and horn.tube.length() == 890
  horn.remove_valve(1)
  expect horn.trim(60) is none and horn.tube.length() == 590
}

// The slide ends at step 118, where the bell starts in a tube of 139 steps.
test "a trim stops where the slide would be in the bell" {
  whole = horn_of(straight(50).then(20, 180).then(130))
  var horn = copy whole
  expect whole.slide?.end() == 118
  expect horn.trim(61) is none and horn.trim(1) == :slide_in_bell and horn.slide == whole.slide
}

test "a trim of 10 mm raises every note, and pulling the bell back gives the same horn" (
  plan: Plan,
  valves: [Bool; 3],
  slide: u8,
) {
  (before, held) = (plan.horn(), Fingering { valves, slide })
  var horn = copy before
  if horn.trim(2) is not none { return }
  (was, now) = (before.notes(held), horn.notes(held))
  expect every i in 0..partial_count { now[i] > was[i] }
  horn.lengthen_to(before.tube, :best_slide)
  expect Horn { ..horn, is_slide_written_out: false } == before and horn.notes(held) == was
}

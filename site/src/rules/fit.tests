import ./helpers { Plan, try_every_move, try_every_way }
import ./pitch { key_name }
import ./samples { Sample }
import ./tangle { tangle }

// Each pitch from the lowest up, with its key, its valves and its slide, or a question mark.
fn pitches(fit: Fit) -> Text {
  var found = List<Text>()
  for note in fit.row().sorted_by(note => note.key) {
    text = "{key_name(note.key)} {note.way.map(describe) else "?"}"
    if not found.has(text) { found.push(text) }
  }

  found.join(", ")
}

fn describe(way: Way) -> Text {
  valves = [1, 2, 3].filter(it => way.fingering.valves[it - 1]).map(it => "{it}").join("")
  slide = if way.fingering.slide > 0 { " {way.fingering.slide}" } else { "" }
  "{Char("QWERTYUIOP"[way.partial - 1])}{valves}{slide}"
}

fn fitted(sample: Sample, tune: Tune) -> (Int, Text) {
  fit = Fit.of(sample.horn(), tune)
  (fit.move, pitches(fit))
}

test fitted {
  :curly, :taps                  => (0, "G3 E, C4 R, E4 T, G4 Y")
  :hunting_horn, :hot_cross_buns => (7, "G4 I, A4 O, B4 P")
  :trumpet, :twinkle             => (-1, "B3 R3, C♯4 T13, E♭4 Y123, E4 Y13, F♯4 Y12, A♭4 I123")
  :trombone, :happy_birthday     => (5, "C4 E, D4 R 173, E4 R 52, F4 R, G4 T 100, A4 T, B♭4 Y 131, C5 Y")
  :hunting_horn, :twinkle        => (2, "D4 Y, E4 ?, F♯4 ?, G4 I, A4 O, B4 P")
  :hunting_horn, :happy_birthday => (0, "G3 R, A3 ?, B3 T, C4 ?, D4 Y, E4 ?, F4 ?, G4 I")
}

test "on 800 mm of tube, Taps moves up 20 semitones and lacks its C6" {
  fit = Fit.of(Plan { steps: 160, flare: 80, hairpin: none, loops: [] }.horn(), :taps)
  expect fit.move == 20 and pitches(fit) == "E♭5 E, A♭5 R, C6 ?, E♭6 Y" and fit.missing() == [84]
}

fn expect_best_fits(horn: Horn) {
  ways = try_every_way(horn)
  for tune in Tune.all {
    (fit, (move, missing, _)) = (Fit.of(horn, tune), try_every_move(ways, tune))
    expect fit.move == move and fit.missing() == missing
    expect fit.row().map(note => (note.key, note.length, note.way?.fingering))
      == tune.notes().map(((key, length)) => (key + move, length, ways.get(key + move)?.fingering))
  }
}

test "a tune is fitted to any horn as trying every move would fit it" (plan: Plan) {
  set_time_limit(120s)
  expect_best_fits(plan.horn())
}

test "a tune is fitted to the ready-made horns and forty surprises as trying every move would" {
  set_time_limit(120s)
  for sample in Sample.all { expect_best_fits(sample.horn()) }
  for seed in 0..40 { expect_best_fits(tangle(Sample.curly.horn(), seed)) }
}

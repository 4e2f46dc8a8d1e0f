// Compares the notes of the page's own horns with an exact calculation on the same sections.
import math { pi }
import ./flare { Flare }
import ./helpers { Plan, every_fingering, ring, straight }
import ./horn { Fingering, Horn }
import ./point { Point }
import ./resonance { Section }
import ./samples { Sample }

// Carries pressure and flow down the tube by the usual matrices, with real sines and cosines. The
// pressure changes sign once along the way for each resonance that's lower than `hertz`.
fn resonances_below(bore: [Section], hertz: F64) -> Int {
  var pressure = 1.0, flow = 0.0, count = 0
  for section in bore {
    whole_angle = 2.0 * pi * hertz * F64(section.length) / 100_000.0 / 343.0
    area = F64(section.width * section.width)

    // A piece is less than half a wave long, so it can't hide two changes.
    pieces = whole_angle.ceil().to_int_clamped(1, 1000)
    angle = whole_angle / F64(pieces)
    for _ in 0..pieces {
      next = pressure * angle.cos() - flow / area * angle.sin()
      flow = pressure * area * angle.sin() + flow * angle.cos()
      if (next < 0.0) != (pressure < 0.0) { count += 1 }
      pressure = next
    }
  }

  count
}

// The partials that are further than `cents` from the exact ones.
fn partials_off_by(cents: F64, horn: Horn, fingering: Fingering) -> List<Int> {
  (bore, margin) = (horn.bore(fingering), (cents / 1200.0).exp2())
  var off = List<Int>()
  for i, note in horn.notes(fingering) {
    hertz = F64(note) / 1000.0
    if not (resonances_below(bore, hertz / margin) <= i < resonances_below(bore, hertz * margin)) {
      off.push(i + 1)
    }
  }

  off
}

fn with_loops(millimeters: Int, flare: Flare, loops: [(Int, Int)]) -> Horn {
  var horn = Horn.of(Point {}, straight(millimeters / 5), flare: flare) else panic("no horn")
  for (at, length) in loops {
    if not horn.add_valve(at / 5, ring(length / 5)) { panic("no valve") }
  }

  horn
}

const all_down = Fingering { valves: [true, true, true] }

// The resonances are only estimated for such a tube.
test "no section is narrower than the one before, or wider by 23%" {
  for flare in 0..=100 {
    bore = with_loops(400, flare, []).bore(Fingering {})
    for i in 1..bore.size {
      expect 100 * bore[i - 1].width <= 100 * bore[i].width < 123 * bore[i - 1].width
    }
  }
}

test "every open note is within 3 cents, at every flare" {
  for flare in 0..=100 {
    for millimeters in [400, 2530, 12_000] {
      expect partials_off_by(3.0, with_loops(millimeters, flare, []), Fingering {}) == []
    }
  }
}

test "every note of any horn is within 10 cents" (plan: Plan, slide: u8) {
  expect partials_off_by(10.0, plan.horn(), Fingering { ..all_down, slide }) == []
}

test "every note of a ready-made horn is within 3 cents" (sample: Sample) {
  for fingering in every_fingering(0) + every_fingering(250) {
    expect partials_off_by(3.0, sample.horn(), fingering) == []
  }
}

// The first was once 36 cents off. A search found the others, where the error is largest.
test "long loops where the tube widens fastest are within 10 cents" {
  for horn in [
    with_loops(1430, 100, [(810, 1185)]),
    with_loops(1045, 100, [(0, 700), (95, 485), (200, 1205)]),
    with_loops(1960, 100, [(0, 1270), (120, 365), (1650, 730)]),
    with_loops(400, 100, [(0, 5000), (75, 5000), (335, 5000)]),
  ] {
    expect partials_off_by(10.0, horn, all_down) == []
  }
}

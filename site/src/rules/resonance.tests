import math { pi }

const meters_per_second = 343.0

// A tube of 100 sections, whose length is in millimeters and whose widths come from `width_at`.
fn tube(length: Extent, width_at: fn(F64) -> F64) -> List<Section> {
  List.filled_by(100, i => {
    width = (width_at((F64(i) + 0.5) / 100.0) * 100.0).round().to_int_clamped(1, 100_000)
    Section { length, width }
  })
}

fn cents_from(note: Millihertz, hertz: F64) -> F64 {
  (1200.0 * (F64(note) / 1000.0 / hertz).log2()).abs()
}

test "a plain pipe has the odd harmonics of a wave four times its length" {
  pipe = tube(1000, _ => 12.0)
  for partial in 1..=partial_count {
    expect resonance(pipe, partial) == (2 * partial - 1) * 85_750
  }
}

// A cone of length L, cut off at `tip` from its point, resonates where tan(kL) = -k * tip.
fn cone_hertz(length: F64, tip: F64, partial: Int) -> F64 {
  var k = F64(partial) * pi / length
  for _ in 0..100 { k = (F64(partial) * pi - (k * tip).atan()) / length }
  k * meters_per_second / (2.0 * pi)
}

test "a cone's notes are within ten cents of the textbook's" {
  cone = tube(2000, along => 10.0 + 90.0 * along)
  for partial in 1..=partial_count {
    expect cents_from(resonance(cone, partial), cone_hertz(2.0, 2.0 / 9.0, partial)) < 10.0
  }
}

// Carries pressure and flow down the tube by the usual matrices, with real sines and cosines.
fn pressure_at_mouth(bore: [Section], hertz: F64) -> F64 {
  var pressure = 1.0, flow = 0.0
  for section in bore {
    angle = 2.0 * pi * hertz * F64(section.length) / 100_000.0 / meters_per_second
    area = F64(section.width * section.width)
    next = pressure * angle.cos() - flow / area * angle.sin()
    flow = pressure * area * angle.sin() + flow * angle.cos()
    pressure = next
  }

  pressure
}

type Millimeters = Int where 400 <= it <= 12_000
type Percent = Int where 0 <= it <= 100

test "each note of a flaring tube is within 15 cents of one that the matrices find" (
  length: Millimeters,
  flare: Percent,
  partial: Partial,
) {
  bore = tube(length, along => 12.0 * (1.03 - along).pow(-F64(flare) / 125.0))
  hertz = F64(resonance(bore, partial)) / 1000.0
  margin = (15.0 / 1200.0).exp2()
  expect pressure_at_mouth(bore, hertz / margin) * pressure_at_mouth(bore, hertz * margin) < 0.0
}

// Pressure and flow are the same on both sides of a step, so it scales the phase's tangent by the
// ratio of the areas. The errors are those of blending the strengths evenly, and only a bell's rim
// has a step as wide as the last.
test "a step in the width shifts the phase as the equation does" {
  for (after, error) in [(1020, 0.01), (1050, 0.016), (1100, 0.031), (1220, 0.078)] {
    pull = pull_into([Section { length: 1, width: 1000 }, Section { length: 1, width: after }], 1)
    for phase in 50_000..half_turn by 100_000 {
      angle = F64(phase) / F64(half_turn) * pi
      exact = (angle.sin() * (1000.0 / F64(after)).powi(2)).atan2(angle.cos()) - angle
      expect (F64(shift(phase, pull)) / F64(half_turn) * pi / exact).is_near(1.0, error)
    }
  }
}

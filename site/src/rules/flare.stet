// How wide a horn is along the way.

// At 0 a horn is a plain pipe. At the usual flare its notes are close to a harmonic series.
pub type Flare = Int where 0 <= it <= 100
pub const usual_flare = 80

const pipe_width = 12.0

// The step where the bell starts. That last part of a tube is too wide for a valve or a slide.
pub fn bell_start_in(tube_steps: Size) -> Int { tube_steps * 85 / 100 }

// In millimeters. `along` goes from 0 at the mouthpiece to 1 at the rim of the bell, so a longer
// horn with the same flare has the same shape.
pub fn width_at(flare: Flare, along: F64) -> F64 {
  // As in a real horn, the first fifth opens out from a narrow throat, and the rest is a Bessel
  // horn.
  lead_pipe = 0.5 + 0.5 * min(1.0, along * 5.0)
  bell = (1.03 / (1.03 - along)).pow(0.651)
  pipe_width * (lead_pipe * bell).pow(F64(flare) / F64(usual_flare))
}

expect width_at(0, 0.0) == 12.0 and width_at(0, 1.0) == 12.0
expect width_at(usual_flare, 0.0) == 6.0 and width_at(usual_flare, 1.0).is_near(120.0, 0.5)

test "a horn never narrows, or widens by half from one hundredth to the next" (flare: Flare) {
  for i in 0..100 {
    growth = width_at(flare, F64(i + 1) / 100.0) / width_at(flare, F64(i) / 100.0)
    expect 1.0 <= growth < 1.5
  }
}

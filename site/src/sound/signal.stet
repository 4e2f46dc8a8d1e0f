// The small parts that the voices are made of.
import math { pi, tau }

// A tone with every harmonic, which fade away above `brightness` Hz. `phase` is in turns. This is
// the closed form of that sum, scaled so that its power doesn't depend on the brightness.
pub fn buzz(phase: F64, hertz: F64, brightness: F64) -> F64 {
  fade = (-hertz / brightness).exp()
  angle = phase * tau
  (1.0 - fade * fade).sqrt() * angle.sin() / (1.0 + fade * fade - 2.0 * fade * angle.cos())
}

// Moves a value toward a target for one sample. It goes about two thirds of the way in `seconds`.
pub fn approach(edit value: F64, target: F64, seconds: F64, rate: F64) {
  value += (target - value) / (seconds * rate)

  // Numbers that are almost zero are slow on some processors.
  if value.abs() < 1e-9 { value = 0.0 }
}

// A band-pass filter, which gives a tone a vowel.
pub data Formant { low: F64 = 0.0, band: F64 = 0.0 }

pub fn Formant.filter(edit self, input: F64, hertz: F64, rate: F64) -> F64 {
  tuning = 2.0 * (pi * hertz / rate).sin()
  @low += tuning * @band
  @band += tuning * (input - @low - 0.5 * @band)
  0.5 * @band
}

// A sound that comes back from the mountains, duller and quieter each time.
pub type Echo { samples: List<F64>, at: Size, dulled: F64, feedback: F64 }

pub fn Echo.new(seconds: F64, feedback: F64, rate: F64) -> Echo {
  size = (seconds * rate).to_int_clamped(1, 1_000_000)
  Echo { samples: List.filled(size, 0.0), at: 0, dulled: 0.0, feedback }
}

pub fn Echo.answer(edit self, input: F64) -> F64 {
  @dulled += 0.25 * (@samples[@at] - @dulled)
  if @dulled.abs() < 1e-9 { @dulled = 0.0 }
  @samples[@at] = input + @dulled * @feedback
  @at = (@at + 1) % @samples.size
  @dulled
}

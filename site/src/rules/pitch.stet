// Names for frequencies, in equal temperament with A4 at 440 Hz.
import ./resonance { Millihertz }

const names: List<Text> = ["C", "C♯", "D", "E♭", "E", "F", "F♯", "G", "A♭", "A", "B♭", "B"]

// `key` is the nearest key of a piano, numbered as in MIDI, and `cents` is how far above it this
// is.
pub data Pitch { hertz: F64, key: Int, cents: Int }

pub fn Pitch.of(frequency: Millihertz) -> Pitch {
  hertz = F64(frequency) / 1000.0
  cents = (6900.0 + 1200.0 * (hertz / 440.0).log2()).round().to_int_clamped(-10_000, 20_000)
  key = (cents + 50).floor_div(100)
  Pitch { hertz, key, cents: cents - key * 100 }
}

// How many semitones this is above a C.
pub fn Pitch.degree(self) -> Int { @key.floor_mod(12) }

pub fn Pitch.letter(self) -> Text { names[@degree()] }
pub fn Pitch.octave(self) -> Int { @key.floor_div(12) - 1 }
pub fn Pitch.name(self) -> Text { "{@letter()}{@octave()}" }

pub fn Pitch.tuning(self) -> Text {
  if @cents.abs() <= 5 { return "in tune" }
  "{@cents.abs()} cents {if @cents > 0 { "sharp" } else { "flat" }}"
}

expect Pitch.of(440_000).name() == "A4" and Pitch.of(440_000).tuning() == "in tune"
expect Pitch.of(261_626).name() == "C4" and Pitch.of(246_942).name() == "B3"
expect Pitch.of(450_000).name() == "A4" and Pitch.of(450_000).tuning() == "39 cents sharp"
expect Pitch.of(456_000).name() == "B♭4" and Pitch.of(456_000).tuning() == "38 cents flat"
expect Pitch.of(7_717).name() == "B-2"

// Names for frequencies, in equal temperament with A4 at 440 Hz.
import ./resonance { Millihertz }

const names: List<Text> = ["C", "C♯", "D", "E♭", "E", "F", "F♯", "G", "A♭", "A", "B♭", "B"]

// `key` is the nearest key of a piano, numbered as in MIDI, and `cents` is how far above it this
// is.
pub data Pitch { hertz: F64, key: Int, cents: Int }

pub fn Pitch.of(frequency: Millihertz) -> Pitch {
  claim never panics
  claim terminates
  claim 100 * result.key + result.cents == height_of(frequency) and -50 <= result.cents < 50

  height = height_of(frequency)
  key = (height + 50).floor_div(100)
  Pitch { hertz: F64(frequency) / 1000.0, key, cents: height - key * 100 }
}

// Every pitch has a key in this range, which goes far beyond hearing both ways.
const lowest_key = -100
const highest_key = 200

// Whole cents above key 0.
pub type Height = Int where 100 * lowest_key <= it <= 100 * highest_key

// The nearest cent is found by halving, since the prover can't follow a logarithm.
pub fn height_of(frequency: Millihertz) -> Height {
  claim never panics
  claim terminates
  claim result == height_between(frequency, 100 * lowest_key, 100 * highest_key)

  var low: Height = 100 * lowest_key, high: Height = 100 * highest_key
  while low < high {
    decreases high - low

    middle = high - (high - low) / 2
    if frequency >= least_frequency_at(middle) { low = middle } else { high = middle - 1 }
  }

  low
}

spec fn height_between(frequency: Millihertz, low: Height, high: Height) -> Height {
  require low <= high
  decreases high - low
  claim low <= result <= high

  if low == high { return low }
  middle = high - (high - low) / 2
  if frequency >= least_frequency_at(middle) {
    height_between(frequency, middle, high)
  } else {
    height_between(frequency, low, middle - 1)
  }
}

// That's half a cent below it, in millihertz.
fn least_frequency_at(height: Height) -> Int {
  (440_000.0 * ((F64(height) - 6900.5) / 1200.0).exp2()).ceil().to_int_clamped(0, 1_000_000_000)
}

// A higher frequency is never given a lower pitch.
pub proof fn heights_keep_order(lower: Millihertz, higher: Millihertz) {
  require lower <= higher
  claim height_of(lower) <= height_of(higher)

  halving_keeps_order(lower, higher, 100 * lowest_key, 100 * highest_key)
}

proof fn halving_keeps_order(lower: Millihertz, higher: Millihertz, low: Height, high: Height) {
  require lower <= higher, low <= high
  decreases high - low
  claim height_between(lower, low, high) <= height_between(higher, low, high)

  if low < high {
    middle = high - (high - low) / 2
    halving_keeps_order(lower, higher, middle, high)
    halving_keeps_order(lower, higher, low, middle - 1)
  }
}

// How many semitones this is above a C.
pub fn Pitch.degree(self) -> Int { @key.floor_mod(12) }

pub fn key_name(key: Int) -> Text { "{names[key.floor_mod(12)]}{key.floor_div(12) - 1}" }
pub fn Pitch.name(self) -> Text { key_name(@key) }

pub fn Pitch.tuning(self) -> Text {
  if @cents.abs() <= 5 { return "in tune" }
  "{@cents.abs()} cents {if @cents > 0 { "sharp" } else { "flat" }}"
}

expect Pitch.of(440_000).name() == "A4" and Pitch.of(440_000).tuning() == "in tune"
expect Pitch.of(261_626).name() == "C4" and Pitch.of(246_942).name() == "B3"
expect Pitch.of(450_000).name() == "A4" and Pitch.of(450_000).tuning() == "39 cents sharp"
expect Pitch.of(456_000).name() == "B♭4" and Pitch.of(456_000).tuning() == "38 cents flat"
expect Pitch.of(7_717).name() == "B-2"

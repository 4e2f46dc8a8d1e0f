// The chart's claims take a pitch's name on trust, so it's checked here.

// The longest horn's lowest note is over 3 Hz, and the shortest's highest is under 5,000.
type Audible = Int where 3000 <= it <= 5_000_000

test "a key and its cents give back the frequency, to half a cent" (frequency: Audible) {
  pitch = Pitch.of(frequency)
  named = 440_000.0 * (F64(100 * (pitch.key - 69) + pitch.cents) / 1200.0).exp2()
  expect (1200.0 * (named / F64(frequency)).log2()).abs() <= 0.501
  expect -50 <= pitch.cents < 50 and pitch.hertz == F64(frequency) / 1000.0
}

test "each note of an octave has its name" {
  hertz = [262, 277, 294, 311, 330, 349, 370, 392, 415, 440, 466, 494, 523]
  expect hertz.map(it => Pitch.of(it * 1000).name()).join(" ")
    == "C4 C♯4 D4 E♭4 E4 F4 F♯4 G4 A♭4 A4 B♭4 B4 C5"
}

test "each side of the line between two cents is rounded as a logarithm would round it" {
  for height in -1800..11_200 {
    line = least_frequency_at(height)
    for frequency in [line - 1, line] {
      exact = 6900.0 + 1200.0 * (F64(frequency) / 440_000.0).log2()
      expect F64(height_of(frequency)) == exact.round()
    }
  }
}

// The horn's voice.
import math { tau }
import ./signal { Formant, approach, buzz }

// `strength` is how hard it's blown, and `flare` how wide the bell is. Both go from 0 to 1.
pub data Tone { hertz: F64, strength: F64, flare: F64 }

pub type Brass {
  tone: Tone = Tone { hertz: 220.0, strength: 0.0, flare: 1.0 },
  is_blown: Bool = false,
  hertz: F64 = 220.0,
  level: F64 = 0.0,
  phase: F64 = 0.0,
  seconds: F64 = 0.0,
  stumble: F64 = 0.0,
  formant: Formant = Formant {},
}

pub fn Brass.new() -> Brass { Brass {} }

pub fn Brass.play(edit self, next: Tone?) {
  tone = next else {
    @is_blown = false
    return
  }

  if not @is_blown {
    // The lips come at a note from just below.
    (@hertz, @seconds) = (tone.hertz * 0.95, 0.0)
  } else if (tone.hertz / @tone.hertz).log2().abs() > 0.06 {
    // They falter at a jump to another note, though not as a slide moves.
    @stumble = 0.8
  }

  (@tone, @is_blown) = (tone, true)
}

pub fn Brass.sample(edit self, rate: F64) -> F64 {
  if not @is_blown and @level == 0.0 { return 0.0 }
  @advance(rate)

  // Brass grows brighter as it grows louder, which is most of what makes it sound like brass.
  blare = @level * @level * (0.45 + @tone.strength) * (0.5 + 0.6 * @tone.flare)
  brightness = min(120.0 + @hertz * 0.6 + 750.0 * blare, 2400.0)

  // A plain pipe only rings at odd harmonics, and sounds hollow.
  hollow = max(0.0, 0.9 - 1.5 * @tone.flare)
  wave = buzz(@phase, @hertz, brightness) - hollow * buzz(@phase + 0.5, @hertz, brightness)
  voiced = wave / (1.0 + 0.6 * hollow) + 1.2 * @formant.filter(wave, 1150.0, rate)

  // A very short horn would be piercing, and a very long one's pulses would clip.
  restraint = min(1.0, @hertz / 80.0).sqrt() / (1.0 + @hertz / 1500.0)
  0.2 * voiced * @level * restraint
}

fn Brass.advance(edit self, rate: F64) {
  breath = if @is_blown { 1.0 - @stumble } else { 0.0 }
  approach(edit @level, breath, if @is_blown { 0.022 } else { 0.05 }, rate)
  approach(edit @stumble, 0.0, 0.035, rate)
  approach(edit @hertz, @tone.hertz, 0.014, rate)

  @seconds += 1.0 / rate
  vibrato = 0.0035 * (@seconds - 0.45).clamp(0.0, 1.0) * (@seconds * 5.2 * tau).sin()
  @phase = (@phase + @hertz * (1.0 + vibrato) / rate).floor_mod(1.0)
}

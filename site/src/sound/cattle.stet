// The cattle's answers. Each is at the cow's own note, so together they make a chord or a scale.
import math { pi, tau }
import ./signal { Formant, buzz }

// The number is her note, in semitones above C.
pub type Cue = cowbell(Int) | moo(Int)

pub type Answer { cue: Cue, seconds: F64, phase: F64, vowel: Formant }

const duration = 1.4
const low_c = 130.81

pub fn Answer.new(cue: Cue) -> Answer {
  Answer { cue, seconds: 0.0, phase: 0.0, vowel: Formant {} }
}

pub fn Answer.is_over(self) -> Bool { @seconds >= duration }

pub fn Answer.sample(edit self, rate: F64) -> F64 {
  if @is_over() { return 0.0 }
  @seconds += 1.0 / rate
  match @cue {
    :cowbell(degree) => {
      hertz = 4.0 * hertz_of(degree)
      clank(@seconds, hertz)
        + 0.6 * clank(@seconds - 0.17, hertz)
        + 0.4 * clank(@seconds - 0.42, hertz)
    }
    :moo(degree) => @moo(hertz_of(degree), rate)
  }
}

fn hertz_of(degree: Int) -> F64 { low_c * (F64(degree) / 12.0).exp2() }

// A bell's overtones aren't in tune with it, and the higher ones die first.
fn clank(seconds: F64, hertz: F64) -> F64 {
  if seconds < 0.0 { return 0.0 }
  ringing = [1.0, 1.51, 2.37, 3.42].sum(ratio => {
    (seconds * hertz * ratio * tau).sin() * (-7.0 * ratio * seconds).exp() / ratio
  })

  0.05 * ringing
}

// She swoops up to her note and sags at the end, while her mouth opens from "mm" to "oo" and
// closes.
fn Answer.moo(edit self, note: F64, rate: F64) -> F64 {
  progress = min(1.0, @seconds / duration)
  hertz = note * (1.0 - 0.28 * (-14.0 * progress).exp() - 0.3 * progress.powi(6))
  @phase = (@phase + hertz / rate).floor_mod(1.0)

  openness = (pi * progress.powi(2)).sin()
  roughness = 1.0 + 0.25 * openness * (@seconds * 31.0 * tau).sin()
  throat = buzz(@phase, hertz, 160.0 + 600.0 * openness) * roughness
  voice = 0.4 * throat + @vowel.filter(throat, 260.0 + 480.0 * openness, rate)
  0.2 * voice * max(0.0, (pi * progress).sin()).sqrt()
}

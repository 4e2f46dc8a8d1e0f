import math { tau }

const rate = 24_000.0

fn listen(edit valley: Valley, seconds: F64) -> List<F64> {
  var block = List.filled((seconds * rate).to_int_clamped(0, 1_000_000), F32(0.0))
  valley.fill(edit block)
  block.map(sample => F64(sample))
}

fn blown(hertz: F64, strength: F64 = 0.5, flare: F64 = 0.8) -> List<F64> {
  var valley = Valley(rate)
  valley.blow(Tone { hertz, strength, flare })
  _ = listen(edit valley, 0.15)
  listen(edit valley, 0.3)
}

// The amplitude of one frequency in a sound.
fn amount_of(hertz: F64, samples: [F64]) -> F64 {
  var sine = 0.0, cosine = 0.0
  for i, sample in samples {
    sine += sample * (F64(i) * hertz * tau / rate).sin()
    cosine += sample * (F64(i) * hertz * tau / rate).cos()
  }

  2.0 * sine.hypot(cosine) / F64(samples.size)
}

fn peak(samples: [F64]) -> F64 { samples.map(sample => sample.abs()).max() else 0.0 }

test "the horn sounds at the pitch that it's given, and not a quarter tone off" {
  for hertz in [200.0, 440.0, 1500.0] {
    samples = blown(hertz)
    expect amount_of(hertz, samples) > 0.05
    for other in [0.5, 0.97, 1.03] { expect amount_of(hertz * other, samples) < 0.02 }
  }
}

test "blowing harder is brighter, and a plain pipe lacks even harmonics" {
  expect amount_of(2000.0, blown(200.0, strength: 1.0))
    > 2.0 * amount_of(2000.0, blown(200.0, strength: 0.1))
  expect amount_of(400.0, blown(200.0, flare: 0.0)) < 0.25 * amount_of(400.0, blown(200.0))
}

test "the horn is silent until it's blown, and dies away after" {
  var valley = Valley(rate)
  expect peak(listen(edit valley, 0.1)) == 0.0
  valley.blow(Tone { hertz: 300.0, strength: 1.0, flare: 0.8 })
  expect peak(listen(edit valley, 0.5)) > 0.1
  valley.blow(none)
  _ = listen(edit valley, 3.0)
  expect peak(listen(edit valley, 0.1)) < 0.001
}

test "no note of any horn is near clipping" {
  for hertz in [3.0, 15.0, 60.0, 400.0, 1150.0, 4500.0] {
    for flare in [0.0, 1.0] {
      expect peak(blown(hertz, strength: 1.0, flare: flare)) < 0.98
    }
  }
}

test "a cow's bell and her moo are at her note, and end by themselves" {
  for (cue, hertz) in [(Cue.cowbell(9), 880.0), (Cue.moo(9), 220.0)] {
    var valley = Valley(rate)
    valley.answer(cue)
    samples = listen(edit valley, 0.8)
    expect amount_of(hertz, samples) > 3.0 * amount_of(hertz * 1.06, samples)
      and 0.05 < peak(samples) < 0.6
    _ = listen(edit valley, 4.0)
    expect valley.answers.is_empty() and peak(listen(edit valley, 0.1)) < 0.001
  }
}

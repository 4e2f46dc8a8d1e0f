// All that's heard, mixed and echoed. This runs on the browser's audio thread.
import ./brass { Brass, Tone }
import ./cattle { Answer, Cue }
import ./signal { Echo }

pub type Valley { rate: F64, horn: Brass, answers: List<Answer>, echoes: List<(Echo, F64)> }

// Each has its delay in seconds, its feedback and its loudness. The short ones blur into a
// reverberation, and the long one is the far mountain.
const echo_settings = [
  (0.047, 0.72, 0.07), (0.071, 0.68, 0.07), (0.109, 0.6, 0.07), (0.46, 0.3, 0.16),
]

pub fn Valley.new(rate: F64) -> Valley {
  echoes = echo_settings.map(((seconds, feedback, loudness)) => {
    (Echo(seconds, feedback, rate), loudness)
  })

  Valley { rate, horn: Brass(), answers: [], echoes }
}

pub fn Valley.blow(edit self, tone: Tone?) { @horn.play(tone) }
pub fn Valley.answer(edit self, cue: Cue) { @answers.push(Answer(cue)) }

pub fn Valley.fill(edit self, edit block: [F32]) {
  for edit sample in block {
    var direct = @horn.sample(@rate)
    for edit answer in @answers { direct += answer.sample(@rate) }
    var mixed = direct
    for edit echo in @echoes { mixed += echo.0.answer(direct) * echo.1 }
    sample = F32(mixed.tanh())
  }

  @answers.retain(answer => not answer.is_over())
}

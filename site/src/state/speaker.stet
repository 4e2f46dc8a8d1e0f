// Sends what's played to the browser's audio thread.
import browser
import sound
import widgets/toasts
import ../rules/resonance { partial_count }
import ../sound/brass { Tone }
import ../sound/cattle { Cue }
import ../sound/valley { Valley }
import ./breath
import ./workshop

// A browser allows sound only after a click, a key press or the end of a touch, so this is made at
// the first of those.
var audio: AudioContext? = none

// The cattle's answers that haven't been sent yet.
var cues: List<Cue> = []

pub fn cue(answer: Cue) { @cues.push(answer) }

live tone = tone_of_horn()

fn tone_of_horn() -> Tone? {
  Tone {
    hertz: (try breath.pitch).hertz,
    strength: F64(try breath.partial) / F64(partial_count),
    flare: F64(workshop.horn.flare) / 100.0,
  }
}

pub fn wake() {
  if @audio is none and window.supports("AudioContext") { @audio = AudioContext() }
  resume()
}

// A phone suspends sound for a call.
action resume() {
  overlap if running

  context = @audio else return
  if context.state != :running {
    await context.resume() catch _ {}
  }
}

task play {
  run while @audio is not none

  context = @audio else return
  rate = F64(context.sample_rate)
  var (node, valley) = await sound.keep(context, () => Valley(rate), Valley.fill) else {
    toasts.show(
      "This browser won't make the horn's sound. It needs an https address.",
      kind: :warning,
    )
    return
  }

  node.connect(context.destination)
  loop {
    (sent, answers) = (@tone, replace(edit @cues, []))
    await valley.run((edit it) => {
      it.blow(sent)
      for answer in answers { it.answer(answer) }
    })

    await until @tone != sent or not @cues.is_empty()
  }
}

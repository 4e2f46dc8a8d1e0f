// Sends what's played to the browser's audio thread.
import browser
import sound
import widgets/toasts
import ../rules/resonance { partial_count }
import ../sound/brass { Tone }
import ../sound/cattle { Cue }
import ../sound/valley { Valley }
import ./breath
import ./workshop

// A browser allows sound only after a click, a key press or the end of a touch, so this is made at
// the first of those.
var audio: AudioContext? = none

// The cattle's answers that haven't been sent yet.
var cues: List<Cue> = []

pub fn cue(answer: Cue) { @cues.push(answer) }

live tone = tone_of_horn()

fn tone_of_horn() -> Tone? {
  Tone {
    hertz: (try breath.pitch).hertz,
    strength: F64(try breath.partial) / F64(partial_count),
    flare: F64(workshop.horn.flare) / 100.0,
  }
}

pub fn wake() {
  if @audio is none and window.supports("AudioContext") { @audio = AudioContext() }
  resume()
}

// A phone suspends sound for a call.
action resume() {
  overlap if running

  context = @audio else return
  if context.state != :running {
    await context.resume() catch _ {}
  }
}

var reconnections = 0

task count_reconnections {
  loop {
    await Window.wait_for(["online"])
    @reconnections += 1
  }
}

// The synthesizer is fetched when it's first needed. If that fails, it's tried again at each new
// breath, and whenever the browser sees the connection come back.
task play {
  await until @audio is not none
  while @audio is some(context) {
    (tried_breath, tried_connection) = (breath.number, @reconnections)
    await play_through(context)
    if not window.is_secure_context {
      return toasts.show(
        "This browser won't make the horn's sound. It needs an https address.",
        kind: :warning,
      )
    }

    warn_of_silence()

    // A context remembers that its script failed to load, and won't fetch it again.
    @audio = AudioContext()
    await context.close() catch _ {}
    await until @reconnections != tried_connection
      or (breath.number is not none and breath.number != tried_breath)

    @cues = []
  }
}

// There's one notice at a time, however many notes go unheard.
action warn_of_silence() {
  skip if running

  duration = 5s
  toasts.show(
    "The horn’s sound couldn’t be loaded. Check your connection, and play again.",
    kind: :warning,
    duration: duration,
  )

  await sleep(duration)
}

// This only returns if the synthesizer couldn't be loaded.
fn play_through(context: AudioContext) {
  rate = F64(context.sample_rate)
  var (node, valley) = await sound.keep(context, () => Valley(rate), Valley.fill) else return
  node.connect(context.destination)
  loop {
    (sent, answers) = (@tone, replace(edit @cues, []))
    await valley.run((edit it) => {
      it.blow(sent)
      for answer in answers { it.answer(answer) }
    })

    await until @tone != sent or not @cues.is_empty()
  }
}

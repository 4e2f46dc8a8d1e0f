// Sends what's played to the browser's audio thread.
import browser
import sound
import worker { Kept }
import widgets/toasts
import ../rules/resonance { partial_count }
import ../sound/brass { Tone }
import ../sound/cattle { Cue }
import ../sound/valley { Valley }
import ./breath
import ./workshop

// A browser allows sound only after a click, a key press or the end of a touch, so this is made at
// the first of those.
var audio: AudioContext? = none

// The cattle's answers that haven't been sent yet.
var cues: List<Cue> = []

pub fn cue(answer: Cue) { @cues.push(answer) }

live tone = tone_of_horn()

fn tone_of_horn() -> Tone? {
  Tone {
    hertz: (try breath.pitch).hertz,
    strength: F64(try breath.partial) / F64(partial_count),
    flare: F64(workshop.horn.flare) / 100.0,
  }
}

pub fn wake() {
  if @audio is none and window.supports("AudioContext") { @audio = AudioContext() }
  resume()
}

// A phone suspends sound for a call.
action resume() {
  overlap if running

  context = @audio else return
  if context.state != :running {
    await context.resume() catch _ {}
  }
}

task play {
  await until @audio is not none
  valley = await load() else return warn_of_address()
  await send_to(valley)
}

// Sends each change of tone, and each cue, for as long as the page is open.
fn send_to(take kept: Kept<Valley>) {
  var valley = kept
  loop {
    (sent, answers) = (@tone, replace(edit @cues, []))
    await valley.run((edit it) => {
      it.blow(sent)
      for answer in answers { it.answer(answer) }
    })

    await until @tone != sent or not @cues.is_empty()
  }
}

// Tries until the synthesizer is loaded. This is none if the address is insecure, where it never
// will be.
fn load() -> Kept<Valley>? {
  loop {
    attempt = Attempt { breath: breath.number, reconnections: @reconnections }
    if await try_to_load() is some(valley) { return valley }
    if not window.is_secure_context { return none }
    warn_of_silence()
    await replace_context()
    await until is_time_to_retry(attempt)

    // It's too late for the answers that the cattle gave meanwhile.
    @cues = []
  }
}

// Fetches the synthesizer, and connects it to the speakers.
fn try_to_load() -> Kept<Valley>? {
  context = try @audio
  rate = F64(context.sample_rate)
  (node, valley) = try await sound.keep(context, () => Valley(rate), Valley.fill)
  node.connect(context.destination)
  valley
}

// A context remembers that its script failed to load, and won't fetch it again.
fn replace_context() {
  failed = @audio else return
  @audio = AudioContext()
  await failed.close() catch _ {}
}

// How things stood when a load began.
data Attempt { breath: Int?, reconnections: Int }

// That's at each new breath, and whenever the browser sees the connection come back.
fn is_time_to_retry(last: Attempt) -> Bool {
  @reconnections != last.reconnections
    or (breath.number is not none and breath.number != last.breath)
}

var reconnections = 0

task count_reconnections {
  loop {
    await Window.wait_for(["online"])
    @reconnections += 1
  }
}

fn warn_of_address() {
  toasts.show(
    "This browser won't make the horn's sound. It needs an https address.",
    kind: :warning,
  )
}

// There's one notice at a time, however many notes go unheard.
action warn_of_silence() {
  skip if running

  duration = 5s
  toasts.show(
    "The horn’s sound couldn’t be loaded. Check your connection, and play again.",
    kind: :warning,
    duration: duration,
  )

  await sleep(duration)
}

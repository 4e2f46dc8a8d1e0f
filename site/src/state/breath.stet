// How hard the horn is being blown, and the note that comes out.
import ../rules/chart { columns_of }
import ../rules/resonance { Partial }
import ./player
import ./recital
import ./workshop

pub type Source = chart | mouthpiece | key(Partial) | tune

// Each breath has a higher number than the ones before it.
data Breath { source: Source, strength: Partial, number: Int }

// Several sources can blow at once, and the latest is the one that's heard.
var blowing: List<Breath> = []
var breath_count = 0

pub live columns = columns_of(workshop.horn, player.slide_out)

pub live column = @columns.first_where(it => it.valves == player.fingering.valves)
  else panic("the chart has every fingering")

pub live partial = @blowing.last()?.strength
pub live pitch = @partial.map(it => @column.pitches[it - 1])

// The number of the breath that's heard. It isn't the player's own if the page is playing.
pub live number = @blowing.last()?.number
pub live own_breath = if @blowing.last()?.source == :tune { none } else { @number }

// A pointer that moves about on one note is still the same breath.
pub fn blow(source: Source, strength: Partial) {
  if source != :tune { recital.stop() }
  @breath_count += 1
  held = @blowing.first_where(it => it.source == source and it.strength == strength)
  next = Breath { source, strength, number: held?.number else @breath_count }
  rest(source)
  @blowing.push(next)
}

pub fn rest(source: Source) { @blowing.retain(it => it.source != source) }
pub fn is_blowing(source: Source) -> Bool { @blowing.any(it => it.source == source) }
pub fn rest_keys() { @blowing.retain(it => it.source is not :key(_)) }

pub fn rest_all() {
  play_call.stop()
  recital.stop()
  @blowing = []
}

// The silence between two notes that the page plays.
pub const gap = 40ms

// A herdsman's call, as partials and how many beats each lasts.
const call: List<(Partial, Int)> = [
  (3, 2), (4, 3), (5, 1), (6, 6), (5, 1), (6, 1), (8, 3), (6, 1), (5, 2), (3, 2), (4, 8),
]

pub action play_call() {
  skip if running

  recital.stop()
  for (strength, beats) in call {
    blow(:tune, strength)
    await sleep(190ms * beats - gap)
    rest(:tune)
    await sleep(gap)
  }
}

pub fn stop_call() {
  play_call.stop()
  rest(:tune)
}

// How hard the horn is being blown, and the note that comes out.
import ../rules/chart { columns_of }
import ../rules/resonance { Partial }
import ./player
import ./workshop

// `page` is the page's own playing, and the others are the player's.
pub type Source = chart | mouthpiece | key(Partial) | page

// Each breath has a higher number than the ones before it.
data Breath { source: Source, strength: Partial, number: Int }

// Several sources can blow at once, and the latest is the one that's heard.
var blowing: List<Breath> = []
var breath_count = 0

pub live columns = columns_of(workshop.horn, player.slide_out)

pub live column = @columns.first_where(it => it.valves == player.fingering.valves)
  else panic("the chart has every fingering")

pub live partial = @blowing.last()?.strength
pub live pitch = @partial.map(it => @column.pitches[it - 1])

// The number of the breath that's heard. It isn't the player's own if the page is playing.
pub live number = @blowing.last()?.number
pub live own_breath = if @blowing.last()?.source == :page { none } else { @number }

// The player blows by way of `player.blow`. A pointer that moves about on one note is still the
// same breath.
pub fn blow(source: Source, strength: Partial) {
  @breath_count += 1
  held = @blowing.first_where(it => it.source == source and it.strength == strength)
  next = Breath { source, strength, number: held?.number else @breath_count }
  rest(source)
  @blowing.push(next)
}

pub fn rest(source: Source) { @blowing.retain(it => it.source != source) }
pub fn is_blowing(source: Source) -> Bool { @blowing.any(it => it.source == source) }
pub fn rest_keys() { @blowing.retain(it => it.source is not :key(_)) }

pub fn rest_all() { @blowing = [] }

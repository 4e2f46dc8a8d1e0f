// The page's own playing, of the herdsman's call or of the lesson's tune. It plays one at a time.
import ../rules/horn { Fingering }
import ../rules/resonance { Partial }
import ./breath
import ./lesson
import ./speaker
import ./workshop

// The call is blown over whatever the player is doing. The tune has the horn to itself.
pub type Piece = call | tune

// A rest has no `partial`. A note with no `fingering` leaves the valves and the slide to the
// player.
data Note { partial: Partial?, fingering: Fingering?, length: Duration }

// The call's partials, and how many beats each lasts.
const call: List<(Partial, Int)> = [
  (3, 2), (4, 3), (5, 1), (6, 6), (5, 1), (6, 1), (8, 3), (6, 1), (5, 2), (3, 2), (4, 8),
]

const call_beat = 190ms
const tune_sixteenth = 140ms

// The silence at the end of each note.
const gap = 40ms

pub var playing: Piece? = none

// The note that it has got to, and its place in the piece.
var current: (Size, Note)? = none

pub live place_in_tune = if @playing == :tune { @current?.0 } else { none }

// This is none unless the page is working the valves and the slide.
pub live fingering = @current?.1.fingering

// Starts a piece, or stops it if it's the one that's playing.
pub fn toggle(piece: Piece) {
  // A screen reader's click comes with no key or pointer, which are what Page wakes the speaker on.
  speaker.wake()

  was_playing = @playing == piece
  stop()
  if was_playing { return }
  if piece == :tune { breath.rest_all() }
  play(piece)
}

action play(piece: Piece) {
  restart if running

  @playing = piece
  if piece == :tune { await until lesson.fit is not none }
  for place, note in notes_of(piece) {
    @current = (place, note)
    if note.partial is some(partial) { breath.blow(:page, partial) }
    await sleep(note.length - gap)
    breath.rest(:page)
    await sleep(gap)
  }

  (@playing, @current) = (none, none)
}

fn notes_of(piece: Piece) -> List<Note> {
  match piece {
    :call => call.map(((partial, beats)) => {
      Note { partial, fingering: none, length: call_beat * beats }
    })
    :tune => lesson.row.map(note => Note {
      partial: note.way?.partial,
      fingering: note.way?.fingering else Fingering {},
      length: tune_sixteenth * note.length,
    })
  }
}

pub fn stop() {
  play.stop()
  breath.rest(:page)
  (@playing, @current) = (none, none)
}

// The tune gives way to the player, and to a change of horn or tune. The call goes on.
pub fn give_way() {
  if @playing == :tune { stop() }
}

task give_way_to_a_change {
  restart on workshop.horn, lesson.tune

  give_way()
}

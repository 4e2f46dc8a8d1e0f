// The tunes that the page can teach, as they're written.

// Numbered as in MIDI.
pub type WrittenKey = Int where 0 <= it <= 127

// A note's key, and how many sixteenth notes it lasts.
pub type Note = (WrittenKey, Int)

pub table Tune   | label: Str {
  hot_cross_buns | "Hot Cross Buns"
  taps           | "Taps"
  twinkle        | "Twinkle, Twinkle"
  happy_birthday | "Happy Birthday"
}

const g3 = 55
const a3 = 57
const b3 = 59
const c4 = 60
const d4 = 62
const e4 = 64
const f4 = 65
const g4 = 67
const a4 = 69

pub fn Tune.notes(self) -> List<Note> {
  match self {
    :hot_cross_buns => [
      (e4, 4), (d4, 4), (c4, 8),
      (e4, 4), (d4, 4), (c4, 8),
      (c4, 2), (c4, 2), (c4, 2), (c4, 2), (d4, 2), (d4, 2), (d4, 2), (d4, 2),
      (e4, 4), (d4, 4), (c4, 8),
    ]
    :taps => [
      (g3, 3), (g3, 1), (c4, 12),
      (g3, 3), (c4, 1), (e4, 12),
      (g3, 2), (c4, 2), (e4, 4),
      (g3, 2), (c4, 2), (e4, 4),
      (g3, 2), (c4, 2), (e4, 12),
      (c4, 3), (e4, 1), (g4, 8),
      (e4, 4), (c4, 4), (g3, 12),
      (g3, 3), (g3, 1), (c4, 12),
    ]
    :twinkle => [
      (c4, 4), (c4, 4), (g4, 4), (g4, 4), (a4, 4), (a4, 4), (g4, 8),
      (f4, 4), (f4, 4), (e4, 4), (e4, 4), (d4, 4), (d4, 4), (c4, 8),
    ]
    :happy_birthday => [
      (g3, 3), (g3, 1), (a3, 4), (g3, 4), (c4, 4), (b3, 8),
      (g3, 3), (g3, 1), (a3, 4), (g3, 4), (d4, 4), (c4, 8),
      (g3, 3), (g3, 1), (g4, 4), (e4, 4), (c4, 4), (b3, 4), (a3, 8),
      (f4, 3), (f4, 1), (e4, 4), (c4, 4), (d4, 4), (c4, 8),
    ]
  }
}

// Each key that the tune uses, once, from the lowest up.
pub fn Tune.keys(self) -> List<WrittenKey> {
  claim every key: WrittenKey { result.has(key) == @notes().any(note => note.0 == key) }
  claim every i in 1..result.size { result[i - 1] < result[i] }

  notes = @notes()
  List.filled_by(128, key => WrittenKey(key)).filter(key => notes.any(note => note.0 == key))
}

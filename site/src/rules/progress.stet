// How far a player has got through a tune.
import ./compass { counts_as }
import ./fit { RowNote }
import ./pitch { Pitch }

// `place` is in the row, just past the note that was last played. `last` is that note's key, and
// the number of the breath that blew it.
pub type Progress {
  place: Size = 0,
  last: (Int, Int)? = none,
  pub readonly is_finished: Bool = false,
}

pub fn Progress.new() -> Progress { Progress {} }

// It remembers the last note, so that one that's still being held doesn't count again.
pub fn Progress.start_over(edit self) {
  @place = 0
  @is_finished = false
}

// The place of the note to play, which is none if they're all missing.
pub fn Progress.next(self, row: [RowNote]) -> Size? {
  // It skips the notes that are missing, and no others.
  claim if result is some(next) { @place <= next < row.size and row[next].way is not none }
  claim every i in @place..(result else row.size) { row[i].way is none }

  for i in @place..row.size {
    if row[i].way is not none { return i }
  }

  none
}

// Each breath has a higher number than the ones before it.
pub fn Progress.hear(edit self, row: [RowNote], pitch: Pitch, breath: Int) {
  // A wrong note does nothing, and nor does the same note again in the same breath.
  spec is_right = old @next(row) is some(i) and pitch.key == row[i].key and pitch.cents.abs() <= 30
  claim if not is_right or old @last == (pitch.key, breath) { identical(self, old self) }

  // A right one moves on by one note, if it's a new pitch or a new breath.
  spec is_new = not (old @last is some((key, number)) and key == pitch.key and number >= breath)
  claim if is_right and is_new and old @next(row) is some(played) {
    @last == (pitch.key, breath)
      and @is_finished == row[played + 1..].all(note => note.way is none)
      and @place == if @is_finished { 0 } else { played + 1 }
  }

  next = @next(row) else return
  key = row[next].key
  is_held_over =
    @last is some((last_key, last_breath)) and last_key == key and breath <= last_breath
  if is_held_over or not counts_as(pitch, key) { return }
  @last = (key, breath)
  @place = next + 1
  @is_finished = @next(row) is none
  if @is_finished { @place = 0 }
}

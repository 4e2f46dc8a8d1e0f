// A tune, moved to where a horn plays it best.
import ./compass { Compass, Need, Way, can_play, is_answer }
import ./horn { Horn }
import ./tunes { Tune, WrittenKey }

// In semitones. A longer move would take every note out of any horn's range.
const longest_move = 227
type Move = Int where -longest_move <= it <= longest_move

// `ways` goes with the tune's `keys`, and has none for each that's missing.
pub type Fit {
  pub readonly horn: Horn,
  pub readonly tune: Tune,
  pub readonly move: Move,
  keys: List<WrittenKey>,
  ways: List<Way?>,
}
  claim @keys == @tune.keys() and @ways.size == @keys.size
  claim every i in 0..@keys.size { is_answer(@horn, @keys[i] + @move, @ways[i]) }

// How many of these keys the horn can't play, once they've been moved.
pub spec fn missing_after(horn: Horn, keys: [WrittenKey], move: Int) -> Int {
  keys.count(key => not can_play(horn, key + move))
}

// How many pitches are missing, how many need the slide, how far the move is, and the move itself.
// Less is better.
type Rank = (Int, Int, Int, Move)

fn rank_of(needs: [Need], move: Move) -> Rank {
  (needs.count(need => need == :missing), needs.count(need => need == :slide), move.abs(), move)
}

fn Fit.rank(self) -> Rank {
  claim result.0 == missing_after(@horn, @keys, @move)

  rank_of(@ways.map(need_of), @move)
}

fn need_of(way: Way?) -> Need {
  found = way else return :missing
  if found.fingering.slide == 0 { :no_slide } else { :slide }
}

// Searching along the slide is slow, so a move is only tried if it might turn out the best.
pub fn Fit.of(horn: Horn, tune: Tune) -> Fit {
  claim identical(result.horn, horn) and result.tune == tune

  // No other move would leave fewer pitches missing.
  claim every move: Move {
    missing_after(horn, tune.keys(), result.move) <= missing_after(horn, tune.keys(), move)
  }

  compass = Compass.of(horn)
  hopes = hoped_ranks(compass, tune.keys())
  var best = Fit.at(compass, tune, (hopes.min() else panic("there are moves to try")).3)
  var best_rank = best.rank()
  for i, hope in hopes {
    invariant best_rank.0 == missing_after(horn, tune.keys(), best.move)
    invariant every done in 0..i {
      best_rank.0 <= missing_after(horn, tune.keys(), done - longest_move)
    }

    if hope >= best_rank { continue }
    tried = Fit.at(compass, tune, hope.3)
    if tried.rank() < best_rank { (best_rank, best) = (tried.rank(), tried) }
  }

  best
}

// The best that each move could turn out to be.
fn hoped_ranks(compass: Compass, keys: [WrittenKey]) -> List<Rank> {
  claim result.size == 1 + 2 * longest_move
  claim every i, hope in result {
    hope.3 == i - longest_move and hope.0 <= missing_after(compass.horn, keys, hope.3)
  }

  needs = List.filled_by(128 + 2 * longest_move, i => compass.least_need(i - longest_move))
  List.filled_by(1 + 2 * longest_move, i => {
    rank_of(keys.map(key => needs[key + i]), i - longest_move)
  })
}

fn Fit.at(compass: Compass, tune: Tune, move: Move) -> Fit {
  claim identical(result.horn, compass.horn) and result.tune == tune and result.move == move

  keys = tune.keys()
  Fit { horn: compass.horn, tune, move, keys, ways: keys.map(key => compass.way_to(key + move)) }
}

// From the lowest up.
pub fn Fit.missing(self) -> List<Int> {
  claim result.size == missing_after(@horn, @tune.keys(), @move)
  claim every key in result { not can_play(@horn, key) }

  var found = List<Int>()
  for i, key in @keys {
    invariant found.size == missing_after(@horn, @keys[..i], @move)

    if @ways[i] is none { found.push(key + @move) }
  }

  found
}

// Summed over the pitches that can be played.
pub fn Fit.cents_off(self) -> Int { @ways.sum(way => (way?.cents else 0).abs()) }

// `length` is in sixteenth notes, and `way` is none if the note is missing.
pub data RowNote { key: Int, length: Int, way: Way? }

// The tune as this horn plays it.
pub fn Fit.row(self) -> List<RowNote> {
  claim result.size == @tune.notes().size
  claim every i, note in result {
    (note.key - @move, note.length) == @tune.notes()[i] and is_answer(@horn, note.key, note.way)
  }

  @tune.notes().map(((key, length)) => {
    place = @keys.find(key) else panic("a tune's keys are those of its notes")
    RowNote { key: key + @move, length, way: @ways[place] }
  })
}

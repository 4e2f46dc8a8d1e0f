// A tune, moved to where a horn plays it best.
import ./compass { Compass, Need, Way }
import ./horn { Horn }
import ./tunes { Tune, WrittenKey }

// In semitones. A longer move would take every note out of any horn's range.
const longest_move = 227
type Move = Int where -longest_move <= it <= longest_move

// `ways` goes with the tune's keys, and has none for each that's missing.
pub type Fit {
  pub readonly horn: Horn,
  pub readonly tune: Tune,
  pub readonly move: Move,
  ways: List<Way?>,
}

// How many pitches are missing, how many need the slide, how far the move is, and the move itself.
// Less is better.
type Rank = (Int, Int, Int, Move)

fn rank_of(needs: [Need], move: Move) -> Rank {
  (needs.count(need => need == :missing), needs.count(need => need == :slide), move.abs(), move)
}

fn Fit.rank(self) -> Rank { rank_of(@ways.map(need_of), @move) }

fn need_of(way: Way?) -> Need {
  found = way else return :missing
  if found.fingering.slide == 0 { :no_slide } else { :slide }
}

// Searching along the slide is slow, so a move is only tried if it might turn out the best.
pub fn Fit.of(horn: Horn, tune: Tune) -> Fit {
  compass = Compass.of(horn)
  hopes = hoped_ranks(compass, tune.keys())
  var best = Fit.at(compass, tune, (hopes.min() else panic("there are moves to try")).3)
  var best_rank = best.rank()
  for hope in hopes {
    if hope >= best_rank { continue }
    tried = Fit.at(compass, tune, hope.3)
    if tried.rank() < best_rank { (best_rank, best) = (tried.rank(), tried) }
  }

  best
}

// The best that each move could turn out to be.
fn hoped_ranks(compass: Compass, keys: [WrittenKey]) -> List<Rank> {
  needs = List.filled_by(128 + 2 * longest_move, i => compass.least_need(i - longest_move))
  List.filled_by(1 + 2 * longest_move, i => {
    rank_of(keys.map(key => needs[key + i]), i - longest_move)
  })
}

fn Fit.at(compass: Compass, tune: Tune, move: Move) -> Fit {
  Fit { horn: compass.horn, tune, move, ways: tune.keys().map(key => compass.way_to(key + move)) }
}

// From the lowest up.
pub fn Fit.missing(self) -> List<Int> {
  var keys = List<Int>()
  for i, key in @tune.keys() {
    if @ways[i] is none { keys.push(key + @move) }
  }

  keys
}

// Summed over the pitches that can be played.
pub fn Fit.cents_off(self) -> Int { @ways.sum(way => (way?.cents else 0).abs()) }

// `length` is in sixteenth notes, and `way` is none if the note is missing.
pub data RowNote { key: Int, length: Int, way: Way? }

// The tune as this horn plays it.
pub fn Fit.row(self) -> List<RowNote> {
  keys = @tune.keys()
  @tune.notes().map(((key, length)) => {
    place = keys.find(key) else panic("a tune's keys are those of its notes")
    RowNote { key: key + @move, length, way: @ways[place] }
  })
}

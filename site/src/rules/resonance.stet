// Estimates the notes of a tube that's closed by the lips at one end and open at the other.
//
// This is Webster's horn equation, written for the phase of a standing wave. The phase is 0 at the
// lips, grows steadily along a straight section, and is pulled aside wherever the tube widens. The
// tube resonates when the wave reaches the open end at an odd number of quarter turns. It's all in
// whole numbers, so that the prover can follow it exactly.
part resonance_proofs

// Lengths and widths are in hundredths of a millimeter.
pub type Extent = Int where 1 <= it <= 10_000_000
pub data Section { length: Extent, width: Extent }
pub const most_sections = 1000

// The lowest note of a tube is its first partial. A player can reach ten.
pub const partial_count = 10
pub type Partial = Int where 1 <= it <= partial_count

pub type Millihertz = Int where 0 <= it <= 200_000_000_000

const quarter_turn = 1_000_000
const half_turn = 2 * quarter_turn

// At 343 meters a second, a frequency times a length, divided by this, is a phase.
const speed_of_sound = 8575

const full_strength = 10_000
type Strength = Int where 0 <= it <= 8000

// How hard a step in the width pulls on the phase, where the pressure is at a peak and where it's
// at a node. The phase is at one of these at each end of a quarter turn.
data Pull { at_peak: Strength, at_node: Strength }

// A hump is this much lower than the sine that it stands for, so a pull is this much stronger.
const hump_scale = 15_500

// A horn never narrows, or widens by more than 23% at one step, and the model doesn't cover a tube
// that does.
fn pull_into(bore: [Section], index: Int) -> Pull {
  require 0 <= index < bore.size

  (before, after) = (bore[max(0, index - 1)].width, bore[index].width)
  gained = hump_scale * (after * after - before * before)
  Pull {
    at_peak: (gained / (after * after)).clamp(0, 8000),
    at_node: (gained / (before * before)).clamp(0, 8000),
  }
}

fn parabola(phase: Int) -> Int {
  require 0 <= phase < quarter_turn
  claim 0 <= result <= min(phase, quarter_turn - phase - 1) and result <= quarter_turn / 4

  phase * (quarter_turn - phase) / quarter_turn
}

// A parabola that's drawn up in the middle has the shape of the equation's sine, to a part in 500.
fn hump(phase: Int) -> Int {
  require 0 <= phase < quarter_turn
  claim 0 <= result <= min(phase, quarter_turn - phase - 1) and result <= 210_000

  height = parabola(phase)
  height * (900_000 + height) / 1_400_000
}

// The pull's strength goes evenly from `first` to `last` across a quarter turn.
fn arch(phase: Int, first: Strength, last: Strength) -> Int {
  require 0 <= phase < quarter_turn
  claim 0 <= result <= phase and phase + result < quarter_turn

  hump(phase) * (first * (quarter_turn - phase) + last * phase) / (quarter_turn * full_strength)
}

// A widening pulls the phase toward the nearest half turn.
fn shift(phase: Int, pull: Pull) -> Int {
  require 0 <= phase < half_turn
  claim if phase < quarter_turn { 0 <= phase + result <= phase }
  claim if phase >= quarter_turn { phase <= phase + result < half_turn }

  if phase < quarter_turn { return -arch(phase, pull.at_peak, pull.at_node) }
  arch(phase - quarter_turn, pull.at_node, pull.at_peak)
}

fn phase_at_end(bore: [Section], pulls: [Pull], frequency: Millihertz) -> Int {
  require bore.size <= most_sections, pulls.size == bore.size
  proved require every i in 0..bore.size { pulls[i] == pull_into(bore, i) }
  claim result == phase_after(bore, frequency, bore.size)

  var phase = 0
  for i, section in bore {
    phase += shift(phase % half_turn, pulls[i])
    phase += frequency * section.length / speed_of_sound
  }

  phase
}

fn phase_of(partial: Partial) -> Int { (2 * partial - 1) * quarter_turn }

fn whole_length(bore: [Section]) -> Int {
  require 0 < bore.size <= most_sections
  claim never panics
  claim terminates
  claim bore[0].length <= result <= 10_000_000 * most_sections

  bore.sum(section => Int(section.length))
}

// The frequency at which the wave first fits this partial into the tube.
pub fn resonance(bore: [Section], partial: Partial) -> Millihertz {
  require 0 < bore.size <= most_sections
  claim never panics
  claim terminates
  claim result > 0
  claim phase_after(bore, result - 1, bore.size) < phase_of(partial)
  claim phase_after(bore, result, bore.size) >= phase_of(partial)

  pulls = List.filled_by(bore.size, i => pull_into(bore, i))

  // At the higher bound, the partial fits into the first section alone.
  var low: Millihertz = 0
  var high: Millihertz = phase_of(partial) * speed_of_sound / bore[0].length + 1
  proof quarters_are_kept(bore, high, bore.size)

  // These only steer the guesses, so a plain pipe's phase will do to begin with.
  var low_phase = 0
  var high_phase = phase_of(partial) * whole_length(bore) / bore[0].length
  while high - low > 1 {
    // The partial doesn't yet fit at the lower bound.
    invariant phase_after(bore, low, bore.size) < phase_of(partial)

    // The partial fits at the higher bound.
    invariant phase_after(bore, high, bore.size) >= phase_of(partial)
    invariant 0 <= low_phase < phase_of(partial) <= high_phase
    decreases high - low

    // The phase grows almost evenly, so a straight line makes a good guess. Keeping that a little
    // way from the bounds makes sure that they close in.
    guess = low + (high - low) * (phase_of(partial) - low_phase) / (high_phase - low_phase)
    margin = max(1, (high - low) / 64)
    next = guess.clamp(low + margin, high - margin)
    phase = phase_at_end(bore, pulls, next)
    if phase < phase_of(partial) {
      (low, low_phase) = (next, phase)
    } else {
      (high, high_phase) = (next, phase)
    }
  }

  high
}

// Estimates the notes of a tube that's closed by the lips at one end and open at the other.
//
// This is Webster's horn equation, written for the phase of a standing wave. The phase is 0 at the
// lips, grows steadily along a straight section, and is pulled aside wherever the tube widens. The
// tube resonates when the wave reaches the open end at an odd number of quarter turns. It's all in
// whole numbers, so that the prover can follow it exactly.
part resonance_proofs

// Lengths and widths are in hundredths of a millimeter.
pub type Extent = Int where 1 <= it <= 10_000_000
pub data Section { length: Extent, width: Extent }
pub const most_sections = 1000

// The lowest note of a tube is its first partial. A player can reach ten.
pub const partial_count = 10
pub type Partial = Int where 1 <= it <= partial_count

pub type Millihertz = Int where 0 <= it <= 200_000_000_000

const quarter_turn = 1_000_000
const half_turn = 2 * quarter_turn

// At 343 meters a second, a frequency times a length, divided by this, is a phase.
const speed_of_sound = 8575

const full_pull = 10_000
type Pull = Int where 0 <= it <= full_pull

// How hard the step into a section pulls on the phase. A horn never narrows, or widens by half at
// one step, and the model doesn't cover a tube that does.
fn pull_into(bore: [Section], index: Int) -> Pull {
  require 0 <= index < bore.size

  if index == 0 { return 0 }
  (before, after) = (bore[index - 1].width, bore[index].width)
  (49_300 * (after - before) / (after + before)).clamp(0, full_pull)
}

// A parabola stands in for the equation's sine, which costs a note a few cents at most.
fn arch(phase: Int, pull: Pull) -> Int {
  require 0 <= phase < quarter_turn
  claim 0 <= result <= phase and phase + result < quarter_turn

  phase * (quarter_turn - phase) * pull / (quarter_turn * full_pull)
}

// A widening pulls the phase toward the nearest half turn.
fn shift(phase: Int, pull: Pull) -> Int {
  require 0 <= phase < half_turn
  claim if phase < quarter_turn { 0 <= phase + result <= phase }
  claim if phase >= quarter_turn { phase <= phase + result < half_turn }

  if phase < quarter_turn { -arch(phase, pull) } else { arch(phase - quarter_turn, pull) }
}

fn phase_at_end(bore: [Section], frequency: Millihertz) -> Int {
  require bore.size <= most_sections
  claim result == phase_after(bore, frequency, bore.size)

  var phase = 0
  for i, section in bore {
    phase += shift(phase % half_turn, pull_into(bore, i))
    phase += frequency * section.length / speed_of_sound
  }

  phase
}

fn phase_of(partial: Partial) -> Int { (2 * partial - 1) * quarter_turn }

// The frequency at which the wave first fits this partial into the tube.
pub fn resonance(bore: [Section], partial: Partial) -> Millihertz {
  require 0 < bore.size <= most_sections
  claim result > 0
  claim phase_after(bore, result - 1, bore.size) < phase_of(partial)
  claim phase_after(bore, result, bore.size) >= phase_of(partial)

  // At the higher bound, the partial fits into the first section alone.
  var low: Millihertz = 0
  var high: Millihertz = phase_of(partial) * speed_of_sound / bore[0].length + 1
  proof quarters_are_kept(bore, high, bore.size)
  while high - low > 1 {
    // The resonance stays between the bounds.
    invariant phase_after(bore, low, bore.size) < phase_of(partial)
    invariant phase_after(bore, high, bore.size) >= phase_of(partial)
    decreases high - low

    middle = (low + high) / 2
    if phase_at_end(bore, middle) < phase_of(partial) { low = middle } else { high = middle }
  }

  high
}

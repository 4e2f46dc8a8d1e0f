// Why a longer tube sounds lower. None of this runs.
part of resonance

spec fn widened(phase: Int, pull: Pull) -> Int {
  require phase >= 0
  claim result >= 0 and result / quarter_turn == phase / quarter_turn

  phase + shift(phase % half_turn, pull)
}

spec fn phase_after(bore: [Section], frequency: Int, count: Int) -> Int {
  require frequency >= 0, 0 <= count <= bore.size
  decreases count
  claim result >= 0

  if count == 0 { return 0 }
  before = phase_after(bore, frequency, count - 1)
  widened(before, pull_into(bore, count - 1)) + frequency * bore[count - 1].length / speed_of_sound
}

pub spec fn have_same_widths(a: [Section], b: [Section]) -> Bool {
  a.size == b.size and every i in 0..a.size { a[i].width == b[i].width }
}

// Tubing that's added anywhere never raises a note.
pub proof fn longer_is_never_higher(short: [Section], long: [Section], partial: Partial) {
  require 0 < short.size <= most_sections, have_same_widths(short, long)
  require every i in 0..short.size { short[i].length <= long[i].length }
  claim resonance(long, partial) <= resonance(short, partial)

  phases_keep_order(
    short,
    resonance(short, partial),
    long,
    resonance(long, partial) - 1,
    short.size,
  )
}

// A tube of up to 28 meters, with every section longer by a part in 3,000 or more, has every note
// lower.
pub proof fn stretched_is_lower(short: [Section], long: [Section], partial: Partial) {
  require 0 < short.size <= most_sections, have_same_widths(short, long)
  require short.sum(section => section.length) <= 2_800_000
  require every i in 0..short.size { 3001 * short[i].length <= 3000 * long[i].length }
  claim resonance(long, partial) < resonance(short, partial)

  note = resonance(short, partial)
  first_quarter_takes_time(short, note, short.size)

  // A millihertz is less than a part in 3,000 of the note.
  prove note > 3000

  // So the long tube gains as much phase at a millihertz less, and its note is at least that low.
  prove every i in 0..short.size { note * short[i].length <= (note - 1) * long[i].length }
  phases_keep_order(short, note, long, resonance(long, partial) - 1, short.size)
}

pub proof fn partials_keep_order(bore: [Section], low: Partial, high: Partial) {
  require 0 < bore.size <= most_sections, low <= high
  claim resonance(bore, low) <= resonance(bore, high)

  phases_keep_order(bore, resonance(bore, high), bore, resonance(bore, low) - 1, bore.size)
}

// Widening only holds the phase back at first, so a horn's notes are no lower than a plain pipe's.
proof fn first_quarter_takes_time(bore: [Section], frequency: Int, count: Int) {
  require frequency >= 0, 0 <= count <= bore.size
  claim min(phase_after(bore, frequency, count), quarter_turn) * speed_of_sound
    <= frequency * bore[..count].sum(section => section.length)

  if count > 0 { first_quarter_takes_time(bore, frequency, count - 1) }
}

proof fn quarters_are_kept(bore: [Section], frequency: Int, count: Int) {
  require frequency >= 0, 1 <= count <= bore.size
  claim phase_after(bore, frequency, count) / quarter_turn
    >= frequency * bore[0].length / speed_of_sound / quarter_turn

  if count > 1 { quarters_are_kept(bore, frequency, count - 1) }
}

proof fn product_is_bounded(a: Int, most_a: Int, b: Int, most_b: Int) {
  require -most_a <= a <= most_a, 0 <= b <= most_b
  claim -most_a * most_b <= a * b <= most_a * most_b
}

// Each of these curves has a slope of 1 at most, so no phase can be pulled past another.
proof fn parabola_is_gentle(a: Int, b: Int) {
  require 0 <= a <= b < quarter_turn
  claim a - b <= parabola(b) - parabola(a) <= b - a
}

proof fn hump_is_gentle(a: Int, b: Int) {
  require 0 <= a <= b < quarter_turn
  claim a - b <= hump(b) - hump(a) <= b - a

  parabola_is_gentle(a, b)
  (from, to) = (parabola(a), parabola(b))
  slope = 900_000 + from + to
  prove (a - b) * 1_400_000 <= (to - from) * slope <= (b - a) * 1_400_000
}

proof fn arch_is_gentle(a: Int, b: Int, first: Strength, last: Strength) {
  require 0 <= a <= b < quarter_turn
  claim a - b <= arch(b, first, last) - arch(a, first, last) <= b - a

  // The arch changes partly because the hump does, and partly because the strength does.
  hump_is_gentle(a, b)
  from = first * (quarter_turn - a) + last * a
  to = first * (quarter_turn - b) + last * b
  by_strength = hump(a) * (to - from)
  product_is_bounded(hump(b) - hump(a), b - a, to, 8000 * quarter_turn)
  prove (a - b) * 8000 * 210_000 <= by_strength <= (b - a) * 8000 * 210_000
}

proof fn widening_keeps_order(a: Int, b: Int, pull: Pull) {
  require 0 <= a <= b
  claim widened(a, pull) <= widened(b, pull)

  if a / quarter_turn == b / quarter_turn {
    arch_is_gentle(a % quarter_turn, b % quarter_turn, pull.at_peak, pull.at_node)
    arch_is_gentle(a % quarter_turn, b % quarter_turn, pull.at_node, pull.at_peak)
  }
}

// A wave that gains more phase in every section stays ahead.
proof fn phases_keep_order(a: [Section], f: Int, b: [Section], g: Int, count: Int) {
  require f >= 0, g >= 0, have_same_widths(a, b), 0 <= count <= a.size
  claim if every i in 0..a.size { f * a[i].length <= g * b[i].length } {
    phase_after(a, f, count) <= phase_after(b, g, count)
  }

  if count > 0 {
    phases_keep_order(a, f, b, g, count - 1)
    (behind, ahead) = (phase_after(a, f, count - 1), phase_after(b, g, count - 1))
    if behind <= ahead { widening_keeps_order(behind, ahead, pull_into(a, count - 1)) }
  }
}

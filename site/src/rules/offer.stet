// The valve that would give a horn the most of a tune's missing notes.
import ./berth { LoopSteps, find_berth, longest_loop, loop_for, track }
import ./fit { Fit }
import ./horn { Fingering, Horn, most_valves, shortest_detour }
import ./horn { has_one_more_valve, other_valves_are_unchanged, presses, valve_adds_its_detour }
import ./pipe { Pipe }
import ./resonance { Partial }
import ./tunes { Tune }

// `after` is `before` with a valve that adds `length` millimeters, and leaves `missing` pitches.
pub type Offer {
  before: Horn,
  tune: Tune,
  after: Horn,
  pub readonly length: Int,
  pub readonly missing: Size,
}
  claim has_one_more_valve(@before, @after, @before.valves.size)
  claim @after.valves[@before.valves.size].detour.length() == @length and 80 <= @length <= 1000
  claim @missing == Fit.of(@after, @tune).missing().size

pub type Advice = offer(Offer) | all_valves_used | no_clear_place | none_helps

// This fits the tune again for every length of loop, so it takes a second or so.
pub fn advise(fit: Fit) -> Advice {
  claim (result is :all_valves_used) == (fit.horn.valves.size == 3)
  claim if result is :offer(offer) {
    identical(offer.before, fit.horn)
      and offer.tune == fit.tune
      and offer.missing < fit.missing().size
  }

  if fit.horn.valves.size == most_valves { return :all_valves_used }
  at = find_berth(fit.horn) else return :no_clear_place

  // A loop's shape doesn't change its notes, so only the one that's chosen is made to look well.
  lengths = List.filled_by(longest_loop - shortest_detour + 1, i => LoopSteps(shortest_detour + i))
  best = lengths.min_by(steps => {
    tried = Fit.of(with_valve(fit.horn, at, track(steps, 0)), fit.tune)
    (tried.missing().size, tried.cents_off())
  }) else panic("there are lengths to try")

  detour = loop_for(fit.horn, at, best)
  after = with_valve(fit.horn, at, detour)
  missing = Fit.of(after, fit.tune).missing().size
  if missing >= fit.missing().size { return :none_helps }
  :offer(Offer { before: fit.horn, tune: fit.tune, after, length: detour.length(), missing })
}

fn with_valve(base: Horn, at: Size, detour: Pipe) -> Horn {
  claim has_one_more_valve(base, result, base.valves.size)
  claim result.valves[base.valves.size].detour == detour

  var horn = copy base
  if not horn.add_valve(at, detour) { panic("a berth has room for a valve") }
  horn
}

// The horn with its new valve, or none if the offer was for another horn or tune.
pub fn Offer.accept(self, horn: Horn, tune: Tune) -> Horn? {
  claim (result is not none) == (horn == @before and tune == @tune)
  claim if result is some(next) { identical(next, @after) }

  if horn == @before and tune == @tune { @after } else { none }
}

// Whatever else is held, the new valve adds just the length that was offered. While it's up, every
// note is as it was.
pub proof fn offer_is_kept(offer: Offer, up: Fingering, down: Fingering, partial: Partial) {
  require presses(up, down, offer.before.valves.size)
  claim offer.after.length(down) == offer.before.length(up) + offer.length
  claim offer.after.note(up, partial) == offer.before.note(up, partial)

  valve_adds_its_detour(offer.after, up, down, offer.before.valves.size)
  other_valves_are_unchanged(offer.before, offer.after, offer.before.valves.size, up, up, partial)
}

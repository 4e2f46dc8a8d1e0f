// The valve that the page offers for a tune's missing notes.
import worker
import ../rules/fit { Fit }
import ../rules/offer { Advice, advise }
import ./lesson
import ./workshop

var latest: (Fit, Advice)? = none

// A valve isn't offered in the middle of another change, which Undo would take back with it.
pub live is_wanted =
  lesson.fit is some(fit) and not fit.missing().is_empty() and not workshop.is_changing

// This is none while it's being worked out.
pub live advice = if @is_wanted and @latest?.0 == lesson.fit { @latest?.1 } else { none }

task look_for_a_valve {
  run while @is_wanted and lesson.fit is some(fit)

  @latest = (fit, await worker.run(() => advise(fit)) else advise(fit))
}

pub fn accept() {
  (some(:offer(offer)), some(tune)) = (@advice, lesson.tune) else return
  if offer.accept(workshop.horn, tune) is some(next) { workshop.keep(next) }
}

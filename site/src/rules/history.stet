// The horn that's been kept, and what counts as a step of Undo on the way to it.
import ./flare { Flare }
import ./horn { Horn }
import ./steps { Steps }

pub type History {
  pub readonly horn: Horn,
  pub readonly steps: Steps,

  // Changes of flare in a row are one step, or a held arrow key would soon use up all of the steps.
  // During such a run, this is the flare that it began from.
  flare_before_run: Flare? = none,
}

pub fn History.new(take horn: Horn, take steps: Steps) -> History { History { horn, steps } }

// Adds a step for Undo to bring back next, and leaves the horn as it is. Like any new step, it ends
// a run of flares and leaves nothing to redo.
pub fn History.add_step(edit self, horn: Horn) {
  @steps.record(horn)
  @end_run_of_flares()
}

pub fn History.end_run_of_flares(edit self) { @flare_before_run = none }

// Returns false, and adds no step, if it's the same horn.
pub fn History.change_to(edit self, take next: Horn) -> Bool {
  if next == @horn { return false }
  @add_step(replace(edit @horn, next))
  true
}

// Returns false if there's no run of flares to join, and this one is no change.
pub fn History.change_flare(edit self, flare: Flare) -> Bool {
  match @flare_before_run {
    none if flare == @horn.flare => return false
    none => {
      @steps.record(@horn)
      @flare_before_run = @horn.flare
    }

    // A run that ends where it began is no step, so its step is undone.
    some(first) => if flare == first { return @undo() }
  }

  @horn.set_flare(flare)
  true
}

// These return false if there's no step to take.
pub fn History.undo(edit self) -> Bool {
  @horn = @steps.undo(@horn) else return false
  @end_run_of_flares()
  true
}

pub fn History.redo(edit self) -> Bool {
  @horn = @steps.redo(@horn) else return false
  true
}

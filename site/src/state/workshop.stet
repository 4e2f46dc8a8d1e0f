// The horn that's on the page, and the changes that are made to it.
import widgets/toasts
import ../rules/flare { Flare }
import ../rules/history { History }
import ../rules/horn { Horn }
import ../rules/pipe { step_length }
import ../rules/point { Point }
import ../rules/samples { Sample }
import ../rules/sketch { Sketch }
import ./sharing

const first_horn = Sample.curly.horn()

// This tab's horn, and its steps of Undo.
var own_history = History(sharing.saved_horn() else first_horn, sharing.saved_steps())
live kept = @own_history.horn

// Each tab goes on showing its own horn. But only one is saved, so another tab's counts as the
// latest step here, where Undo can find it. A change that's saved starts from `history`, so it
// isn't lost.
live other_tabs_horn = if sharing.other_tabs_horn == @kept { none } else { sharing.other_tabs_horn }
live history = with_step(@own_history, @other_tabs_horn)

pub live can_undo = @history.steps.can_undo()
pub live can_redo = @history.steps.can_redo()

// These are changes that are still being made. They show at once, and are then kept or dropped.
pub var sketch: Sketch? = none
var trial_flare: Flare? = none

pub live sketched = @sketch?.horn()

// The horn that's seen and heard.
pub live horn = @sketched else with_flare(@kept, @trial_flare)
pub live is_changing = @horn != @kept
pub live is_untouched = @sketch is none and @kept == first_horn

fn with_step(take base: History, step: Horn?) -> History {
  var longer = base
  if step is some(other) { longer.add_step(other) }
  longer
}

fn with_flare(take base: Horn, flare: Flare?) -> Horn {
  var changed = base
  changed.set_flare(flare else base.flare)
  changed
}

pub fn drop_unfinished() {
  @sketch = none
  @trial_flare = none
}

// Drops what's unfinished, and then makes a change and saves it. `make` returns false if there's
// nothing to change, and so does this.
fn change(make: fn(edit History) -> Bool) -> ignorable Bool {
  drop_unfinished()
  var next = @history
  if not make(edit next) { return false }
  @own_history = next
  sharing.save(@own_history.horn, @own_history.steps)
  true
}

pub fn keep(next: Horn) { change((edit it) => it.change_to(next)) }
pub fn redo() { change((edit it) => it.redo()) }

pub fn undo() {
  if @other_tabs_horn is not none {
    toasts.show("This is the horn that you made in another tab.")
  }

  change((edit it) => it.undo())
}

// It's a step of Undo like any other, but what's saved stays as it is until the next change.
pub fn keep_without_saving(take next: Horn) {
  drop_unfinished()
  _ = @own_history.change_to(next)
}

pub fn try_flare(flare: Flare) { @trial_flare = flare }
pub fn drop_flare() { @trial_flare = none }

pub fn keep_flare() {
  flare = @trial_flare else return
  is_saved = change((edit it) => it.change_flare(flare))

  // The next flare has no step to join, since this one made none.
  if not is_saved { @own_history.end_run_of_flares() }
}

pub fn remove_valve(index: Size) {
  var next = copy @kept
  next.remove_valve(index)
  keep(next)
}

pub fn trim(steps: Size) {
  drop_unfinished()
  var next = copy @kept
  refusal = next.trim(steps) else return keep(next)
  reason = match refusal {
    :too_short => "A horn needs 40 cm of tube."
    :valve_in_bell(index) => "The bell would reach valve {index + 1}."
    :slide_in_bell => "The bell would reach the slide."
  }

  toasts.show("There isn’t {steps * step_length} mm to spare. {reason}")
}

pub fn begin_sketch(take begun: Sketch) { @sketch = begun }

pub fn follow(pen: Point, slide_out: Size) {
  if edit @sketch is some(current) {
    current.set_slide_out(slide_out)
    current.follow(pen)
  }
}

pub fn finish_sketch() {
  purpose = @sketch?.purpose else return
  if @sketched is some(next) { return keep(next) }
  drop_unfinished()
  toasts.show(match purpose {
    :new_horn => "Hold and draw a longer line. A horn needs 40 cm of tube."
    else => "To add a valve, hold the tube and pull out a loop."
  })
}

// The horn that's on the page, and the changes that are made to it.
import widgets/toasts
import ../rules/flare { Flare }
import ../rules/horn { Horn }
import ../rules/pipe { step_length }
import ../rules/point { Point }
import ../rules/samples { Sample }
import ../rules/sketch { Sketch }
import ./sharing

const first_horn = Sample.curly.horn()

var finished = sharing.saved_horn() else first_horn
var history = sharing.saved_steps()
var is_last_step_flare = false

// These are changes that are still being made. They show at once, and are kept when they end.
pub var sketch: Sketch? = none
var trial_flare: Flare? = none

pub live sketched = @sketch?.horn()
pub live horn = @sketched else with_flare(@finished, @trial_flare)
pub live is_changing = @horn != @finished
pub live is_untouched = @sketch is none and @finished == first_horn

// Each tab goes on showing its own horn. But only one is saved, so another tab's counts as a step
// of this tab's history, where Undo can find it.
live missed = if sharing.other_tabs_horn == @finished { none } else { sharing.other_tabs_horn }
pub live can_undo = @history.can_undo() or @missed is not none
pub live can_redo = @history.can_redo() and @missed is none

fn record_missed() {
  if @missed is some(other) { @history.record(other) }
}

fn with_flare(take base: Horn, flare: Flare?) -> Horn {
  var changed = base
  changed.set_flare(flare else base.flare)
  changed
}

pub fn keep(take next: Horn) {
  if next == @finished { return drop_unfinished() }
  record_missed()
  show(next)
  sharing.save(@finished, @history)
}

// Changes the horn without saving it.
pub fn show(take next: Horn) {
  drop_unfinished()
  if next == @finished { return }
  @history.record(@finished)
  @finished = next
  @is_last_step_flare = false
}

pub fn drop_unfinished() {
  @sketch = none
  @trial_flare = none
}

pub fn go_back() {
  drop_unfinished()
  @is_last_step_flare = false
  if @missed is not none {
    toasts.show("This is the horn that you made in another tab.")
  }

  record_missed()
  @finished = @history.undo(@finished) else return
  sharing.save(@finished, @history)
}

pub fn go_forward() {
  drop_unfinished()
  if not @can_redo { return }
  @finished = @history.redo(@finished) else return
  sharing.save(@finished, @history)
}

pub fn try_flare(flare: Flare) { @trial_flare = flare }
pub fn drop_flare() { @trial_flare = none }

// Changes of flare in a row are one step, or a held arrow key would soon fill the history.
pub fn keep_flare() {
  flare = @trial_flare else return
  if @is_last_step_flare and @missed is none { go_back() }
  is_changed = flare != @finished.flare
  keep(with_flare(@finished, flare))
  @is_last_step_flare = is_changed
}

pub fn remove_valve(index: Size) {
  var next = @finished
  next.remove_valve(index)
  keep(next)
}

pub fn trim(steps: Size) {
  drop_unfinished()
  var next = @finished
  refusal = next.trim(steps) else return keep(next)
  reason = match refusal {
    :too_short => "A horn needs 40 cm of tube."
    :valve_in_bell(index) => "The bell would reach valve {index + 1}."
    :slide_in_bell => "The bell would reach the slide."
  }

  toasts.show("There isn’t {steps * step_length} mm to spare. {reason}")
}

pub fn begin_sketch(take begun: Sketch) { @sketch = begun }

pub fn follow(pen: Point, slide_out: Size) {
  if edit @sketch is some(current) {
    current.set_slide_out(slide_out)
    current.follow(pen)
  }
}

pub fn finish_sketch() {
  purpose = @sketch?.purpose else return
  if @sketched is some(next) { return keep(next) }
  drop_unfinished()
  toasts.show(match purpose {
    :new_horn => "Hold and draw a longer line. A horn needs 40 cm of tube."
    else => "To add a valve, hold the tube and pull out a loop."
  })
}

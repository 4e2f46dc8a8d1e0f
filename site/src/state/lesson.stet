// The tune that's being learned, fitted to the horn that's on the page.
import worker
import ../rules/fit { Fit }
import ../rules/tunes { Tune }
import ./workshop

pub var tune: Tune? = none
var latest_fit: Fit? = none

// This is none while it's being worked out, so an earlier horn's notes are never shown.
pub live fit = if @latest_fit is some(it) and it.tune == @tune and it.horn == workshop.horn {
  @latest_fit
} else {
  none
}

pub live row = @fit?.row() else []

pub fn choose(chosen: Tune?) { @tune = chosen }

task fit_tune {
  run while @tune is some(tune)
  restart on workshop.horn, workshop.is_changing

  // In the middle of a stroke, it waits for the pen to rest.
  if workshop.is_changing { await sleep(200ms) }
  horn = workshop.horn
  @latest_fit = await worker.run(() => Fit.of(horn, tune)) else Fit.of(horn, tune)
}

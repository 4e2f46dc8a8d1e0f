// The tune that's being learned, fitted to the horn that's on the page.
import worker
import ../rules/fit { Fit }
import ../rules/progress { Progress }
import ../rules/tunes { Tune }
import ./breath
import ./workshop

pub var tune: Tune? = none
var latest_fit: Fit? = none
pub var progress = Progress()

// This is none while it's being worked out, so an earlier horn's notes are never shown.
pub live fit = if @latest_fit is some(it) and it.tune == @tune and it.horn == workshop.horn {
  @latest_fit
} else {
  none
}

pub live row = @fit?.row() else []
pub live next = @progress.next(@row)
pub live next_way = if @next is some(place) { @row[place].way } else { none }

pub fn choose(chosen: Tune?) { @tune = chosen }

task fit_tune {
  run while @tune is some(tune)
  restart on workshop.horn, workshop.is_changing

  @progress.start_over()

  // In the middle of a stroke, it waits for the pen to rest.
  if workshop.is_changing { await sleep(200ms) }
  horn = workshop.horn
  @latest_fit = await worker.run(() => Fit.of(horn, tune)) else Fit.of(horn, tune)
}

task play_along {
  restart on breath.pitch, breath.own_breath, @row

  (some(pitch), some(number)) = (breath.pitch, breath.own_breath) else return
  @progress.hear(@row, pitch, number)
}

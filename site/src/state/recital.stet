// The page's own playing of the tune, for the learner to listen to.
import ../rules/horn { Fingering }
import ./breath
import ./lesson
import ./player
import ./workshop

const sixteenth = 140ms

// Where it has got to in the row.
pub var place: Size? = none

pub live is_playing = play.running

pub fn start() {
  breath.rest_all()
  play()
}

action play() {
  skip if running

  await until lesson.fit is not none
  for i, note in copy lesson.row {
    @place = i
    player.lend(note.way?.fingering else Fingering {})
    if note.way is some(way) { breath.blow(:tune, way.partial) }
    await sleep(sixteenth * note.length - breath.gap)
    breath.rest(:tune)
    await sleep(breath.gap)
  }

  hand_back()
}

pub fn stop() {
  if not play.running { return }
  play.stop()
  breath.rest(:tune)
  hand_back()
}

fn hand_back() {
  @place = none
  player.take_back()
}

task stop_at_a_change {
  restart on workshop.horn, lesson.tune

  stop()
}

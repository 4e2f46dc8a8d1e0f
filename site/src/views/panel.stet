// What the horn can play, and what it's playing.
import icons { Icon }
import ../state/breath
import ../state/speaker
import ./chart { Chart }
import ./keyboard { Keyboard }
import ./unrolled { Unrolled }

pub view Panel() {
  <section class="panel" aria-label="The horn's notes">
    <div class="readout">
      if breath.pitch is some(pitch) {
        <strong class="playing">{pitch.name()}</strong>
        <p class="detail">"{pitch.hertz.to_fixed(1)} Hz" <br/> {pitch.tuning()}</p>
      } else {
        <div><h2>"Its notes"</h2><p>"Hold one to blow, and slide up."</p></div>
      }
      <CallButton/>
    </div>
    <Chart/>
    <Keyboard/>
    <Unrolled/>
  </section>
}

view CallButton() {
  live is_calling = breath.play_call.running

  <button
    class="primary"
    on.click={
      speaker.wake()
      if @is_calling { breath.stop_call() } else { breath.play_call() }
    }
  >
    if @is_calling {
      <Icon name={icons.square}/>"Stop"
    } else {
      <Icon name={icons.play}/>"Play a call"
    }
  </button>
}

// What the horn can play, and what it's playing.
import icons { Icon }
import ../state/breath
import ../state/recital
import ./chart { Chart }
import ./keyboard { Keyboard }
import ./unrolled { Unrolled }

pub view Panel() {
  <section class="panel" aria-label="The horn's notes">
    <div class="readout">
      if breath.pitch is some(pitch) {
        <strong class="playing">{pitch.name()}</strong>
        <p class="detail">"{pitch.hertz.to_fixed(1)} Hz" <br/> {pitch.tuning()}</p>
      } else {
        <div><h2>"Its notes"</h2><p>"Hold one to blow, and slide up."</p></div>
      }
      <CallButton/>
    </div>
    <Chart/>
    <Keyboard/>
    <Unrolled/>
  </section>
}

view CallButton() {
  <button class="primary" on.click={recital.toggle(:call)}>
    if recital.playing == :call {
      <Icon name={icons.square}/>"Stop"
    } else {
      <Icon name={icons.play}/>"Play a call"
    }
  </button>
}

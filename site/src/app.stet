// Draw a horn, and play it to a field of cattle.
import widgets/toasts
import widgets/tooltips
import ./state/keys
import ./state/player
import ./state/workshop
import ./views/controls { Controls }
import ./views/stage { Stage }
import ./views/toolbar { Toolbar }

view Page() {
  <main class="dark" on.keydown={keys.press(event)} on.keyup={keys.release(event)}>
    <Toolbar/>
    <div class="workshop">
      <Stage/>
      <Controls/>
      <p class="length">"{workshop.horn.length(player.fingering).with_commas()} mm"</p>
    </div>
    <toasts.ToastList/>
    <tooltips.Tooltips/>
  </main>
}

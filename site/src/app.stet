// Draw a horn, and play it to a field of cattle.
import widgets/toasts
import widgets/tooltips
import ./state/keys
import ./views/controls { Controls }
import ./views/panel { Panel }
import ./views/stage { Stage }
import ./views/toolbar { Toolbar }

view Page() {
  <main class="dark" on.keydown={keys.press(event)} on.keyup={keys.release(event)}>
    <Toolbar/>
    <div class="workshop">
      <Stage/>
      <Controls/>
    </div>
    <Panel/>
    <toasts.ToastList/>
    <tooltips.Tooltips/>
  </main>
}

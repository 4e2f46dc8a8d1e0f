// Draw a horn, and play it to a field of cattle.
import widgets/toasts
import widgets/tooltips
import ./state/keys
import ./state/speaker
import ./views/controls { Controls }
import ./views/panel { Panel }
import ./views/stage { Stage }
import ./views/toolbar { Toolbar }

view Page() {
  <main
    class="dark"
    on.pointerdown={if not event.touch { speaker.wake() }}
    on.pointerup={speaker.wake()}
    on.keydown={
      speaker.wake()
      keys.press(event)
    }
    on.keyup={keys.release(event)}
  >
    <Toolbar/>
    <Stage/>
    <Panel/>
    <Controls/>
    <toasts.ToastList/>
    <tooltips.Tooltips/>
  </main>
}

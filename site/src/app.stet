// Draw a horn, and play it to a field of cattle.
import widgets/toasts
import widgets/tooltips
import ./state/keys
import ./state/lesson
import ./state/speaker
import ./views/controls { Controls }
import ./views/lesson as lesson_view { Lesson, Tunes }
import ./views/panel { Panel }
import ./views/stage { Stage }
import ./views/toolbar { Toolbar }

view Page() {
  <main
    class="dark"
    class.has-lesson={lesson.tune is not none}
    on.pointerdown={if not event.touch { speaker.wake() }}
    on.pointerup={speaker.wake()}
    on.keydown={
      speaker.wake()
      keys.press(event)
    }
    on.keyup={keys.release(event)}
  >
    <Toolbar/>
    <Tunes/>
    <Stage/>
    if lesson.tune is some(tune) { <Lesson tune={tune}/> }
    <Panel/>
    <Controls/>
    <toasts.ToastList/>
    <tooltips.Tooltips/>
  </main>
}

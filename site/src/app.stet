// Draw a horn, and play it to a field of cattle.
import widgets/toasts
import widgets/tooltips
import ./rules/horn { Fingering }
import ./state/workshop
import ./views/stage { Stage }
import ./views/toolbar { Toolbar }

view Page() {
  <main class="dark">
    <Toolbar/>
    <div class="workshop">
      <Stage/>
      <p class="length">"{workshop.horn.length(Fingering {}).with_commas()} mm"</p>
    </div>
    <toasts.ToastList/>
    <tooltips.Tooltips/>
  </main>
}

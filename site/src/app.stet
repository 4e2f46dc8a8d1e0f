// Draw a horn, and play it to a field of cattle.
import ./rules/samples { Sample }
import ./state/workshop
import ./views/stage { Stage }

view Page() {
  <main class="dark">
    <header>
      <h1>"Draw a Horn"</h1>
      <div class="samples" role="group" aria-label="Ready-made horns">
        for sample in Sample.all {
          <button class="ghost small" on.click={workshop.replace(sample.horn())}>
            {sample.label}
          </button>
        }
      </div>
    </header>
    <Stage/>
  </main>
}

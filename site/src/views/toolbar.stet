// The title, and the buttons that change the whole horn.
import icons { Icon }
import ../rules/samples { Sample }
import ../rules/tangle { tangle }
import ../state/sharing
import ../state/workshop

pub view Toolbar() {
  <header>
    <h1>"Draw a Horn"</h1>
    <div class="samples" role="group" aria-label="Ready-made horns">
      for sample in Sample.all {
        <button class="ghost small" on.click={workshop.keep(sample.horn())}>{sample.label}</button>
      }
      <button
        class="ghost small"
        on.click={workshop.keep(tangle(workshop.horn, Random.below(1_000_000)))}
      >
        "Surprise me"
      </button>
    </div>
    <div class="tools">
      <button
        class="ghost icon"
        aria-label="Undo"
        data-tip="Undo"
        disabled={not workshop.can_undo}
        on.click={workshop.undo()}
      >
        <Icon name={icons.undo_2}/>
      </button>
      <button
        class="ghost icon"
        aria-label="Redo"
        data-tip="Redo"
        disabled={not workshop.can_redo}
        on.click={workshop.redo()}
      >
        <Icon name={icons.redo_2}/>
      </button>
      <button class="ghost small" on.click={sharing.copy_link()}>
        <Icon name={icons.link}/>"Copy link"
      </button>
    </div>
  </header>
}

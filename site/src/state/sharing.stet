// Keeps the horn and its steps of Undo for the next visit, and passes horns on by links.
import browser
import router
import storage
import widgets/toasts
import ../rules/horn { Horn }
import ../rules/horn_code
import ../rules/steps { Steps }
import ./workshop

const link_prefix = "horn="

// The steps have a key of their own, so that damage to them can't cost the horn.
const steps_key = "steps"

var is_saved_by_another_tab = false

live saved = storage.slot("horn", "", on.outside_change: @is_saved_by_another_tab = true)
live linked_code = router.fragment().strip_prefix(link_prefix).map(code => Text(code))

pub fn saved_horn() -> Horn? { horn_code.decode(@saved.value) }
pub fn saved_steps() -> Steps { Steps.read(Storage.get(:local, steps_key) else "") }

// What the next save would replace, if this tab has never had it.
pub live other_tabs_horn = if @is_saved_by_another_tab { saved_horn() } else { none }

pub fn save(horn: Horn, steps: Steps) {
  if save_horn(horn_code.encode(horn)) { save_steps(steps.lines()) }
  @is_saved_by_another_tab = false

  // The address no longer describes the horn, and a reload mustn't go back to it.
  if @linked_code is not none { router.replace("/") }
}

// The old steps give up their room to the horn, but are put back if that doesn't help.
fn save_horn(code: Text) -> Bool {
  @saved.set(code)
  if not @saved.has_failed { return true }
  old_steps = Storage.get(:local, steps_key) else return false
  if not Storage.set(:local, steps_key, "") { return false }
  @saved.set(code)
  if @saved.has_failed { _ = Storage.set(:local, steps_key, old_steps) }
  not @saved.has_failed
}

// If there's no room for them all, each is kept that fits beside the later ones.
fn save_steps(lines: [Text]) {
  if store_steps(lines) or not store_steps([]) { return }
  var kept = List<Text>()
  for line in lines {
    kept.push(line)
    if not store_steps(kept) { _ = kept.pop() }
  }
}

fn store_steps(lines: [Text]) -> Bool { Storage.set(:local, steps_key, lines.join("\n")) }

// A friend's horn isn't saved over one's own until it's changed.
task open_link {
  restart on @linked_code

  code = @linked_code else return
  if horn_code.from_link(code) is some(horn) {
    workshop.keep_without_saving(horn)
  } else {
    toasts.show("That link’s horn is damaged. It may have been cut short.", kind: :warning)
  }
}

pub action copy_link() {
  skip if running

  code = horn_code.to_link(workshop.horn)
  if await Clipboard.write("{window.location.origin}/#{link_prefix}{code}") {
    toasts.show("A link to this horn is on your clipboard.", kind: :success)
  } else {
    router.replace("/#horn={code}")
    toasts.show("This browser wouldn’t copy the link, so it’s in the address bar.")
  }
}

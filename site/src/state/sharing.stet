// Keeps the horn for the next visit, and passes horns from one person to another by links.
import browser
import router
import storage
import widgets/toasts
import ../rules/horn { Horn }
import ../rules/horn_code
import ./workshop

const link_prefix = "horn="

var is_saved_by_another_tab = false

live saved = storage.slot("horn", "", on.outside_change: @is_saved_by_another_tab = true)
live linked_code = router.fragment().strip_prefix(link_prefix).map(code => Text(code))

pub fn saved_horn() -> Horn? { horn_code.decode(@saved.value) }

// What the next save would replace, if this tab has never had it.
pub live other_tabs_horn = if @is_saved_by_another_tab { saved_horn() } else { none }

pub fn save(horn: Horn) {
  @saved.set(horn_code.encode(horn))
  @is_saved_by_another_tab = false

  // The address no longer describes the horn, and a reload mustn't go back to it.
  if @linked_code is not none { router.replace("/") }
}

// A friend's horn isn't saved over one's own until it's changed.
task open_link {
  restart on @linked_code

  code = @linked_code else return
  if horn_code.from_link(code) is some(horn) {
    workshop.show(horn)
  } else {
    toasts.show("That link’s horn is damaged. It may have been cut short.", kind: :warning)
  }
}

pub action copy_link() {
  skip if running

  code = horn_code.to_link(workshop.horn)
  if await Clipboard.write("{window.location.origin}/#{link_prefix}{code}") {
    toasts.show("A link to this horn is on your clipboard.", kind: :success)
  } else {
    router.replace("/#horn={code}")
    toasts.show("This browser wouldn’t copy the link, so it’s in the address bar.")
  }
}

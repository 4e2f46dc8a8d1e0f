// Keeps the horn for the next visit, and passes horns from one person to another by links.
import browser
import router
import storage
import widgets/toasts
import ../rules/horn { Horn }
import ../rules/horn_code
import ./workshop

const link_prefix = "horn="

live saved = storage.slot("horn", "")
live linked_code = router.fragment().strip_prefix(link_prefix).map(code => Text(code))

pub fn saved_horn() -> Horn? { horn_code.decode(@saved.value) }

pub fn save(horn: Horn) {
  @saved.set(horn_code.encode(horn))

  // The address no longer describes the horn, and a reload mustn't go back to it.
  if @linked_code is not none { router.replace("/") }
}

// A friend's horn isn't saved over one's own until it's changed.
task open_link {
  restart on @linked_code

  code = @linked_code else return
  if horn_code.decode(code) is some(horn) {
    workshop.show(horn)
  } else {
    toasts.show("That link’s horn is damaged. It may have been cut short.", kind: :warning)
  }
}

pub action copy_link() {
  skip if running

  fragment = "#{link_prefix}{horn_code.encode(workshop.horn)}"
  if await Clipboard.write("{window.location.origin}/{fragment}") {
    toasts.show("A link to this horn is on your clipboard.", kind: :success)
  } else {
    router.replace("/#horn={horn_code.encode(workshop.horn)}")
    toasts.show("This browser wouldn’t copy the link, so it’s in the address bar.")
  }
}

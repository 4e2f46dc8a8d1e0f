// The keyboard. Keys that are held go by where they are, so they make a row on any layout.
import widgets/shortcuts
import ../rules/resonance { Partial }
import ./breath
import ./hand
import ./player
import ./recital
import ./workshop

const valve_codes: List<Text> = ["Digit1", "Digit2", "Digit3"]

// These blow the partials, from the lowest up.
pub const note_letters: List<Text> = ["Q", "W", "E", "R", "T", "Y", "U", "I", "O", "P"]

fn partial_for(event: KeyEvent) -> Partial? {
  Partial.of(1 + try note_letters.find_where(letter => event.code == "Key{letter}"))
}

type Command = undo | redo | abandon

live commands = [
  shortcuts.Command { id: Command.undo, label: "Undo", keys: "mod+z" },
  shortcuts.Command { id: Command.redo, label: "Redo", keys: "mod+shift+z" },
  shortcuts.Command { id: Command.abandon, label: "Abandon the stroke", keys: "escape" },
]

var listener = shortcuts.Listener()

pub fn press(event: KeyEvent) {
  if @listener.press(event, @commands) is some(command) { return run(command) }
  if event.ctrl or event.meta or event.alt or event.repeat { return }
  if valve_codes.find(event.code) is some(valve) { player.key_valve(valve, true) }
  if partial_for(event) is some(partial) { player.blow(:key(partial), partial) }
}

pub fn release(event: KeyEvent) {
  // A Mac doesn't report a key that's let go while Command is down.
  if event.key == "Meta" {
    player.release_keys()
    breath.rest_keys()
  }

  if valve_codes.find(event.code) is some(valve) { player.key_valve(valve, false) }
  if partial_for(event) is some(partial) { breath.rest(:key(partial)) }
}

fn run(command: Command) {
  hand.let_go()
  match command {
    :undo => workshop.undo()
    :redo => workshop.redo()
    :abandon => {}
  }
}

// Nor is a key or a button reported if it's let go in another window.
task let_go_on_leaving {
  loop {
    await Window.wait_for(["blur"])
    player.release_keys()
    recital.stop()
    breath.rest_all()
    hand.let_go()
  }
}

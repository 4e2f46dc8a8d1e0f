// The horns that Undo and Redo go through.
//
// Each step is a line of text, which is a checksum, a space and the horn's code. It only becomes a
// horn again when it's brought back, since finding a hundred slides would hold up the page.
import crc { crc32 }
import extra/undo
import ./horn { Horn }
import ./horn_code

pub type Steps { history: undo.History<Text> }

// From what `lines` gave, joined by newlines. A line that's been damaged is left out.
pub fn Steps.read(text: Str) -> Steps {
  var history = undo.History<Text>.new(max_steps: 100)
  for line in reverse text.lines() {
    code = code_in(line)
    if not code.is_empty() and line == with_checksum(code) { history.record(line) }
  }

  Steps { history }
}

// The steps that Undo has, from the latest back.
pub fn Steps.lines(self) -> List<Text> {
  var history = copy @history, line = "", found = List<Text>()
  while history.undo(edit line) { found.push(line) }
  found
}

pub fn Steps.can_undo(self) -> Bool { @history.can_undo() }
pub fn Steps.can_redo(self) -> Bool { @history.can_redo() }
pub fn Steps.record(edit self, before: Horn) { @history.record(line_of(before)) }

// These give the horn that takes the place of the one that's shown, if there is one.
pub fn Steps.undo(edit self, shown: Horn) -> Horn? {
  var line = line_of(shown)
  if @history.undo(edit line) { horn_in(line) } else { none }
}

pub fn Steps.redo(edit self, shown: Horn) -> Horn? {
  var line = line_of(shown)
  if @history.redo(edit line) { horn_in(line) } else { none }
}

fn with_checksum(code: Str) -> Text { "{crc32(0, code)} {code}" }
fn code_in(line: Str) -> Str { line.cut(' ').1 else "" }
fn line_of(horn: Horn) -> Text { with_checksum(horn_code.encode(horn)) }

fn horn_in(line: Str) -> Horn {
  horn_code.decode(code_in(line))
    else panic("a step with the right checksum was written from a horn")
}

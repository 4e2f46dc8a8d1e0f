// The horn that's on the page, and the changes that are made to it.
import ../rules/horn { Horn }
import ../rules/samples { Sample }

pub var horn = Sample.curly.horn()

pub fn replace(next: Horn) { @horn = next }

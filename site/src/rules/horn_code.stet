// A horn as a line of text, for a link or for the browser's storage.
//
// It's `x.y.flare.PIPE`, and then `~at.PIPE` for each valve. A PIPE is its first heading, a dot,
// and a character for each turn. The slide isn't usually written, since it's found from the tube.
//
// If the bell was pulled after the slide was found, a dot among the tube's turns marks where the
// tube ended then. If it was pulled or trimmed after a valve was fitted, `.steps` after that valve
// is how long the tube was.
//
// A trim can take away some of the tube that the slide was found in, and a pull can then put other
// tubing there. The slide might not be found again, so then its six numbers follow the turns.
// `Horn.is_slide_written_out` says when.
import ./flare { Flare }
import ./hairpin { Axis, Leg, Swing }
import ./horn { Horn, TubeSteps, Valve, longest_tube }
import ./layout { picture_height, picture_width }
import ./pipe { Pipe, Turn, sharpest_turn }
import ./point { Point }
import ./slide { Slide }

const turn_letters = "ABCDEFGHIJKLMNOPQRST0abcdefghijklmnopqrst"

// A detour has to end under its valve's casing, in millimeters.
const widest_gap = 15.0

// The start of a horn's text is usually a shorter horn. A link may be cut short on its way, so it
// begins with `nSIZE_`, which says how much follows.
pub fn to_link(horn: Horn) -> Text {
  code = encode(horn)
  "n{code.size}_{code}"
}

pub fn from_link(text: Str) -> Horn? {
  // Older links have no size.
  sized = text.strip_prefix("n") else return decode(text)
  (size, some(code)) = sized.cut('_') else return none
  if size.to_int() == code.size { decode(code) } else { none }
}

pub fn encode(horn: Horn) -> Text {
  Point { x, y } = horn.mouthpiece
  valves = horn.valves.map(valve => {
    fitted = if valve.tube_steps != horn.tube.steps() { ".{valve.tube_steps}" } else { "" }
    "~{valve.at}.{encode_pipe(valve.detour, none)}{fitted}"
  })

  "{x.to_fixed(0)}.{y.to_fixed(0)}.{horn.flare}.{encode_tube(horn)}{valves.join("")}"
}

fn encode_tube(horn: Horn) -> Text {
  slide = horn.slide else return encode_pipe(horn.tube, none)
  if not horn.is_slide_written_out { return encode_pipe(horn.tube, slide.tube_steps) }
  Slide { bend_start, bend_end, leg, axis, swing, tube_steps } = slide
  "{encode_pipe(horn.tube, none)}.{bend_start}.{bend_end}.{leg}.{axis}.{swing}.{tube_steps}"
}

fn encode_pipe(pipe: Pipe, dot_at: Size?) -> Text {
  var text = "{pipe.headings[0]}."
  for i in 1..pipe.steps() {
    if dot_at == i { text.push('.') }
    text.push(turn_letters[pipe.headings[i] - pipe.headings[i - 1] + sharpest_turn])
  }

  text
}

// The text may come from anyone, so the horn is built by the same rules as one that's drawn.
pub fn decode(text: Str) -> Horn? {
  parts = text.split('~').list()
  fields = (try parts.first()).split('.').list()
  [x, y, flare, heading, turns, ..] = fields else return none
  mouthpiece = Point { x: try coordinate(x, picture_width), y: try coordinate(y, picture_height) }
  tube = try decode_pipe(heading, turns)
  var horn = try Horn.of(mouthpiece, tube, flare: try Flare.of(try flare.to_int()))
  match fields[5..] {
    [] => {}
    [pulled] => {
      if horn.slide is none { return none }

      // The slide is the one from before the dot, even if the tube has a better hairpin after it.
      horn.lengthen_to(try decode_pipe(heading, turns + pulled), :keep_slide)
    }
    else => if not horn.restore_slide(try decode_slide(fields[5..])) { return none }
  }

  for part in parts[1..] {
    if not horn.restore_valve(try decode_valve(part, horn.tube.steps())) { return none }
  }

  horn
}

fn coordinate(text: Str, limit: F64) -> F64? {
  number = F64(try text.to_int())
  if 0.0 <= number <= limit { number } else { none }
}

fn decode_slide(fields: [Str]) -> Slide? {
  [bend_start, bend_end, leg, axis, swing, tube_steps] = fields else return none
  Slide {
    bend_start: try Size.of(try bend_start.to_int()),
    bend_end: try Size.of(try bend_end.to_int()),
    leg: try Leg.of(try leg.to_int()),
    axis: try Axis.of(try axis.to_int()),
    swing: try Swing.of(try swing.to_int()),
    tube_steps: try Size.of(try tube_steps.to_int()),
  }
}

fn decode_valve(text: Str, whole_tube: TubeSteps) -> Valve? {
  fields = text.split('.').list()
  [at, heading, turns, ..] = fields else return none
  tube_steps = match fields[3..] {
    [] => whole_tube
    [steps] => try TubeSteps.of(try steps.to_int())
    else => return none
  }

  detour = try decode_pipe(heading, turns)
  if detour.end(Point {}).length() > widest_gap { return none }
  Valve { at: try Size.of(try at.to_int()), detour, tube_steps }
}

fn decode_pipe(heading: Str, turns: Str) -> Pipe? {
  first = try heading.to_int()
  if not (-360 <= first <= 360) or turns.size >= longest_tube { return none }
  var pipe = Pipe(first)
  for letter in turns.bytes {
    pipe.add_step(try Turn.of((try turn_letters.bytes.find(letter)) - sharpest_turn))
  }

  pipe
}

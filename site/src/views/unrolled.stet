// The horn laid out straight, drawn from the same sections that give its notes.
import ../rules/horn { Fingering }
import ../rules/resonance { Section }
import ../state/breath
import ../state/player
import ../state/workshop

const width = 360.0
const height = 52.0

// The widest bell just fits.
const hundredths_in_height = 21_500.0

pub view Unrolled() {
  live bore = workshop.horn.bore(player.fingering)

  // The scale leaves room for every valve and the whole slide, so the horn is seen to grow.
  live longest = workshop.horn.length(Fingering {
    valves: [true, true, true],
    slide: workshop.horn.slide?.travel() else 0,
  })

  live outlines = outlines_of(@bore, workshop.horn.tube.length(), width / F64(100 * @longest))

  <figure>
    <figcaption>
      "Unrolled, the air goes "
      <b class="length">"{breath.column.length.with_commas()} mm"</b>
    </figcaption>
    <svg
      viewBox="0 {-height / 2.0} {width} {height}"
      role="img"
      aria-label="The horn's width along the way"
    >
      <path class="own" d={@outlines.0}/>
      <path class="added" d={@outlines.1}/>
    </svg>
  </figure>
}

// Two paths, for the whole bore and for the tubing that's been added to it. A section's length
// beyond `plain` is added.
fn outlines_of(bore: [Section], plain: Int, scale: F64) -> (Text, Text) {
  var whole = "", added = "", passed = 0
  for section in bore {
    (from, to) = (F64(passed) * scale, F64(passed + section.length) * scale)
    radius = F64(section.width) / hundredths_in_height * height / 2.0
    whole.add(box(from, to, radius))
    if section.length > plain { added.add(box(from + F64(plain) * scale, to, radius)) }
    passed += section.length
  }

  (whole, added)
}

fn box(from: F64, to: F64, radius: F64) -> Text {
  "M{from.round_to(1)} {-radius.round_to(1)}H{to.round_to(1)}V{radius.round_to(1)}H{from.round_to(1)}Z"
}

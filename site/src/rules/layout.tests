import ./helpers { Plan }
import ./horn { Fingering }
import ./resonance { Section }

// A station may be half a section from its section's middle, so its width is between those of the
// sections on each side. It also has two walls, and isn't in hundredths of a millimeter.
fn is_as_wide_as(station: Station, bore: [Section], index: Int) -> Bool {
  inside = 100.0 * (station.width - 4.0)
  (index == 0 or inside >= F64(bore[index - 1].width - 1))
    and (index == 99 or inside <= F64(bore[index + 1].width + 1))
}

test "the tube and its loops are drawn as wide as the bore that gives the notes" (
  plan: Plan,
  pulled_by: u8,
) {
  var horn = plan.horn()
  horn.lengthen_to(horn.tube.then(Int(pulled_by)), :best_slide)
  (layout, bore) = (Layout.of(horn, 0), horn.bore(Fingering {}))
  for i in 0..horn.tube.steps() {
    expect is_as_wide_as(layout.tube[i], bore, i * 100 / horn.tube.steps())
  }

  for i, valve in horn.valves {
    section = valve.at * 100 / plan.steps
    expect layout.detours[i].all(station => is_as_wide_as(station, bore, section))
    expect layout.detours[i][0].at == layout.tube[valve.at].at
  }
}

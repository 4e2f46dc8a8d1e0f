// Cuts tubing into the pieces that it's drawn in.
import ./layout { Layout, Station }

// A piece turns too little to cross itself, so a later one passes cleanly over an earlier one.
const most_turn_in_piece = 150.0

// The first and last stations of each piece that some tubing is drawn in.
pub fn piece_ends(stations: [Station]) -> List<(Int, Int)> {
  var found = List<(Int, Int)>(), from = 0, turned = 0.0
  for i in 1..stations.size {
    turned += (stations[i].heading - stations[i - 1].heading).abs()
    if turned > most_turn_in_piece or i == stations.size - 1 {
      found.push((from, i))
      (from, turned) = (i, 0.0)
    }
  }

  found
}

// The tube from where the slide's steel goes back into it, or all of it if there's no slide.
pub fn after_slide(layout: Layout) -> List<Station> {
  end = layout.slide?.end() else return layout.tube
  [layout.pushed_in(layout.tube[end])] + layout.tube[end + 1..]
}

// The bell's share of the pieces after the slide, which overlap by a step.
pub fn bell_pieces(layout: Layout) -> List<List<Station>> {
  tubing = after_slide(layout)
  start = layout.bell_start - (layout.tube.size - tubing.size)
  var found = List<List<Station>>()
  for (from, to) in piece_ends(tubing) {
    if to > start { found.push(tubing[max(start, from - 1)..to + 1]) }
  }

  found
}

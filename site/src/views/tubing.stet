// Turns a line of stations into the shapes that make it look like polished metal.
import ../rules/layout { Layout, Station }
import ../rules/pieces { after_slide, piece_ends }
import ../rules/point { Point }

pub type Metal = brass | copper | silver | steel

// Each band is a stripe along the tube, and they're painted in this order. `size` is its share of
// the tube's width, and `lean` is how far it moves toward the light.
pub table Band | size: F64 | lean: F64 {
  shadow       | 1.15      | -0.5
  edge         | 1.0       | 0.0
  bounce       | 0.87      | 0.0
  shade        | 0.7       | 0.1
  body         | 0.58      | 0.26
  sheen        | 0.33      | 0.38
  glint        | 0.11      | 0.46
}

const light_from = -115.0

// `bands` has an SVG path for each Band, and `middle` is the path that the air takes.
pub data Piece { metal: Metal, bands: List<Text>, middle: Text }

// The main tube. Its slide is silver, and shows the steel tubes inside it when it's out.
pub fn tube_pieces(layout: Layout) -> List<Piece> {
  tube = layout.tube
  slide = layout.slide else return pieces(tube, :brass)
  (out, back) = (tube[slide.start()], tube[slide.end()])
  (out_home, back_home) = (layout.pushed_in(out), layout.pushed_in(back))
  pieces(tube[..slide.start()] + [out_home], :brass)
    + pieces([inner(out_home, slide.axis), inner(out, slide.axis)], :steel)
    + pieces(tube[slide.start()..slide.end() + 1], :silver)
    + pieces([inner(back, slide.axis + 180), inner(back_home, slide.axis + 180)], :steel)
    + pieces(after_slide(layout), :brass)
}

fn inner(station: Station, heading: Int) -> Station {
  Station { at: station.at, heading: F64(heading), width: station.width - 3.0 }
}

pub fn pieces(stations: [Station], metal: Metal) -> List<Piece> {
  piece_ends(stations).map(((from, to)) => piece(stations[..to + 1], from, metal))
}

// Each band starts a step before the one under it, which hides the seam with the last piece.
fn piece(stations: [Station], from: Int, metal: Metal) -> Piece {
  Piece {
    metal,
    bands: Band.all.map(band => outline(stations[max(0, from - Int(band))..], band)),
    middle: path_through(stations[from..].map(station => station.at)),
  }
}

fn outline(stations: [Station], band: Band) -> Text {
  left = stations.map(station => side_of(station, band, -1.0))
  right = stations.map(station => side_of(station, band, 1.0))
  "{path_through(left + right.reversed())}Z"
}

fn side_of(station: Station, band: Band, side: F64) -> Point {
  normal = Point.toward(station.heading + 90.0)
  radius = if band == :shadow { min(station.width, 22.0) / 2.0 } else { station.width / 2.0 }
  lean = band.lean * normal.along(light_from)
  station.at + normal * (side * (station.width / 2.0 + (band.size - 1.0) * radius) + lean * radius)
}

pub fn path_through(points: [Point]) -> Text {
  "M" + points.map(point => "{point.x.round_to(1)} {point.y.round_to(1)}").join("L")
}

// Moves a drawing that's at the origin, and faces right, to a station.
pub fn placement(station: Station) -> Text {
  "translate({station.at.x.round_to(1)} {station.at.y.round_to(1)}) rotate({station.heading.round_to(1)})"
}

// The picture of a horn.
import ../rules/frame { Frame }
import ../rules/horn { Fingering }
import ../rules/layout { Layout, Station, handle_radius, picture_height, picture_width }
import ../rules/point { Point }
import ../rules/resonance { Partial }
import ./tubing { Band, Piece, placement }

// `frame` is the one that it's drawn in, and `partial` is the one that's being blown, if any.
pub view Instrument(layout: Layout, frame: Frame, fingering: Fingering, partial: Partial?) {
  live tube = tubing.tube_pieces(layout)

  <Metals/>
  if layout.brace() is some((from, to)) { <path class="bar" d={tubing.path_through([from, to])}/> }
  <g class="tube" class.has-air={partial is not none}><Tubing pieces={@tube}/></g>
  <Mouthpiece station={layout.mouthpiece}/>
  <Bell station={layout.bell()}/>

  // A loop that went behind the tube would seem to join it there.
  for i, detour in layout.detours key i {
    <g class="detour" class.has-air={fingering.valves[i] and partial is not none}>
      <Tubing pieces={tubing.pieces(detour, :copper)}/>
    </g>
  }
  if partial is some(strength) {
    <InPicture frame={frame}><Waves station={layout.bell()} count={2 + strength / 2}/></InPicture>
  }
  for i, detour in layout.detours key i {
    <Casing station={detour[0]} number={i + 1} is_down={fingering.valves[i]}/>
  }

  // It's last, so that nothing can hide it.
  if layout.brace() is some((from, to)) { <Handle from={from} to={to}/> }
}

pub view Tubing(pieces: List<Piece>) {
  for i, piece in pieces key i {
    <g class="metal-{piece.metal.name}">
      for band in Band.all {
        <path class="band-{band.name}" d={piece.bands[Int(band)]}/>
      }
      <path class="air" d={piece.middle}/>
    </g>
  }
}

view Metals() {
  <defs>
    <linearGradient id="plating" x2="0" y2="1">
      <stop offset="0" stop-color="#8795a6"/>
      <stop offset="0.3" stop-color="#fff"/>
      <stop offset="0.7" stop-color="#7a8798"/>
      <stop offset="1" stop-color="#c5cfda"/>
    </linearGradient>
    <radialGradient id="throat" cx="0.25" r="0.75">
      <stop offset="0.1" stop-color="#241102"/>
      <stop offset="0.6" stop-color="#9a6115"/>
      <stop offset="1" stop-color="#f3c862"/>
    </radialGradient>
  </defs>
}

view Mouthpiece(station: Station) {
  live shank = station.width / 2.0 + 0.5

  <g class="mouthpiece" transform={placement(station)}>
    <path d="M4 {-@shank}L-20 -4.5Q-27 -4.5 -30 -10T-40 -15V15Q-33 15 -30 10T-20 4.5L4 {@shank}Z"/>
    <rect x="-46" y="-17" width="7" height="34" rx="3.5"/>
  </g>
}

view Bell(station: Station) {
  live rim = station.rim()

  <g class="bell" transform={placement(station)}>
    <ellipse class="rim" rx={@rim.0} ry={@rim.1}/>
    <ellipse class="throat" rx={@rim.0 - 2.0} ry={@rim.1 - 3.5}/>
  </g>
}

// Cuts off what's outside the picture, whose corners are rounded.
view InPicture(frame: Frame, children: view()) {
  live corner = frame.to_horn(Point {})

  <clipPath id="picture">
    <rect
      x={@corner.x}
      y={@corner.y}
      width={picture_width / frame.scale}
      height={picture_height / frame.scale}
      rx={40.0 / frame.scale}
    />
  </clipPath>
  <g clip-path="url(#picture)">children()</g>
}

// A higher note has more of them, closer together.
view Waves(station: Station, count: Int) {
  live reach = station.width / 3.0 + 12.0

  <g class="waves" transform={placement(station)}>
    for i in 0..count {
      <path
        d="M12 {-@reach}Q{12.0 + @reach * 0.6} 0 12 {@reach}"
        style.animation-delay="{-1000 * i / count}ms"
      />
    }
  </g>
}

// The knob in the middle of the slide's brace.
view Handle(from: Point, to: Point) {
  live middle = Station { at: (from + to) / 2.0, heading: (to - from).degrees(), width: 0.0 }

  <g id="handle" class="brace" transform={placement(@middle)}>
    <circle r={handle_radius}/>
    <path class="arrows" d="M-4.5 -3L0 -8L4.5 -3M-4.5 3L0 8L4.5 3"/>
  </g>
}

view Casing(station: Station, number: Int, is_down: Bool) {
  live radius = station.casing_radius()

  <g
    class="casing valve-{number}"
    class.down={is_down}
    transform={placement(Station { ..station, heading: 0.0 })}
  >
    <circle class="case" r={@radius}/>
    <circle class="cap" r={@radius - 5.5}/>
    <text dy="0.35em">"{number}"</text>
  </g>
}

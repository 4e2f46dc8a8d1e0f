// The picture, with the horn in front of the pasture.
import ../rules/horn { Fingering }
import ../rules/layout { Layout, picture_height, picture_width }
import ../state/workshop
import ./instrument { Instrument }
import ./scenery { Scenery }

pub view Stage() {
  <div class="stage">
    <Scenery/>
    <svg
      class="easel"
      viewBox="0 0 {picture_width} {picture_height}"
      role="img"
      aria-label="Your horn"
    >
      <Instrument layout={Layout.of(workshop.horn, 0)} fingering={Fingering {}}/>
    </svg>
  </div>
}

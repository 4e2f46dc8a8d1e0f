// An alpine pasture at dusk.
import random

pub view Scenery() {
  <svg class="scenery" viewBox="0 0 1000 680" aria-hidden="true">
    <defs>
      <linearGradient id="sky" x2="0" y2="1">
        <stop offset="0" stop-color="#141d3f"/>
        <stop offset="0.42" stop-color="#2c3f73"/>
        <stop offset="0.7" stop-color="#77608f"/>
        <stop offset="0.9" stop-color="#e58f78"/>
        <stop offset="1" stop-color="#ffc98a"/>
      </linearGradient>
      <linearGradient id="peaks" x2="0" y2="1">
        <stop offset="0" stop-color="#4f4a80"/>
        <stop offset="1" stop-color="#a5769a"/>
      </linearGradient>
      <linearGradient id="grass" x2="0" y2="1">
        <stop offset="0" stop-color="#93ad58"/>
        <stop offset="0.35" stop-color="#5f9147"/>
        <stop offset="1" stop-color="#2f6238"/>
      </linearGradient>
    </defs>
    <rect width="1000" height="470" fill="url(#sky)"/>
    <path class="stars" d={scattered(1, 70, 0.0, 260.0, "h0")}/>
    <path class="moon" d="M112 40a27 27 0 1 0 30 36a22 22 0 0 1 -30 -36Z"/>
    <Mountains/>
    <path class="hill" d="M0 462Q130 430 300 462T620 458T1000 446V520H0Z"/>
    for i, tree in trees key i {
      <path class="tree" transform="translate({tree.0} {tree.1}) scale({tree.2})" d={fir}/>
    }
    <Barn/>
    <path fill="url(#grass)" d="M0 486Q220 466 480 478T1000 472V680H0Z"/>
    <path class="swath" d="M0 548Q260 512 520 536T1000 524V548Q760 584 500 562T0 590Z"/>
    <path class="tufts" d={scattered(2, 70, 520.0, 680.0, "l-3 -6m3 6v-8m0 8l4 -6")}/>
    <path class="daisies" d={scattered(3, 46, 540.0, 680.0, "h0")}/>
    <path class="buttercups" d={scattered(4, 36, 520.0, 680.0, "h0")}/>
  </svg>
}

view Mountains() {
  <path
    fill="url(#peaks)"
    d="M0 408L58 372L96 392L178 322L226 372L262 356L352 428L440 402L508 436L590 384L628 402L716 306L772 366L806 346L880 404L944 362L1000 398V480H0Z"
  />
  <path
    class="snow"
    d="M178 322L206 351L190 346L181 361L168 345L146 349ZM716 306L752 345L733 340L724 360L708 339L694 349L678 347ZM944 362L966 376L950 375L942 384L936 374L922 376Z"
  />
  <path
    class="ridge"
    d="M0 440L90 416L200 446L310 424L430 456L560 432L690 450L830 420L1000 444V490H0Z"
  />
}

view Barn() {
  <g class="barn" transform="translate(836 446)">
    <path class="wall" d="M0 32V10L24 -4L48 10V32Z"/>
    <path class="roof" d="M-6 13L24 -5L54 13"/>
    <path class="windows" d="M9 15h8v8h-8ZM31 15h8v8h-8Z"/>
  </g>
}

const fir = "M0 -34L8 -18H4L12 -4H6L14 8H-14L-6 -4H-12L-4 -18H-8Z"

// Each has an x, a y and a size.
const trees = [
  (26, 470, 1.0), (52, 466, 1.3), (80, 470, 0.9), (108, 468, 0.7), (366, 470, 0.6), (388, 470, 0.8),
  (640, 472, 0.6), (800, 472, 0.8), (912, 470, 1.1), (944, 466, 1.4), (976, 468, 1.0),
]

// A path with `mark` at random places in a strip of the picture. A seed gives the same every time.
fn scattered(seed: Int, count: Int, top: F64, bottom: F64, mark: Str) -> Text {
  var places = random.new(seed), path = ""
  for _ in 0..count {
    y = top + places.float() * (bottom - top)
    path.add("M{places.below(1000)} {y.round()}{mark}")
  }

  path
}

// The cows, their letters, and the count of those who are home.
import page
import ../rules/herd { Cow, Name, far_side }
import ../state/hand
import ../state/pasture

live farthest_first = pasture.cows.sorted_by(it => -it.distance)

pub view Cattle() {
  <svg
    class="cattle"
    class.is-all-home={pasture.is_all_home}
    viewBox="0 0 1000 680"
    role="group"
    aria-label="The cattle"
  >
    for cow in @farthest_first key cow.name { <Animal cow={cow}/> }
  </svg>
}

// These are drawn apart from the cows, so that the horn can go between.
pub view Wishes() {
  for cow in @farthest_first key cow.name {
    if cow.doing() != :home { <Wish cow={cow}/> }
  }
}

// Whether the slide's handle is in the count's corner, whose size depends on its text and the
// window.
fn is_corner_taken() -> Bool {
  handle = page.rect(".brace") else return false
  (some(stage), some(tally)) = (page.rect(".stage"), page.rect(".tally")) else return false
  handle.x + handle.width >= tally.x and handle.y <= stage.y + 10.0 + tally.height
}

pub view Tally() {
  var is_aside = false

  task make_way_for_handle {
    restart on hand.handle, pasture.home_count

    loop {
      await next_draw()
      @is_aside = is_corner_taken()
      await Window.wait_for(["resize"])
    }
  }

  <div class="tally" class.is-all-home={pasture.is_all_home} class.is-aside={@is_aside}>
    <p role="status">
      if pasture.is_all_home {
        "The whole herd is home. Well blown!"
      } else if pasture.home_count == 0 {
        "Hold a cow’s own note to call her home"
      } else {
        "{pasture.home_count} of {pasture.cows.size} cows home"
      }
    </p>
    if pasture.is_all_home {
      <button class="primary small" on.click={pasture.let_out()}>"Let them out"</button>
    }
  </div>
}

// Where each cow grazes, across the picture. At home they stand in a row, in the order of the
// scale.
const grazing_xs = [150.0, 62.0, 480.0, 585.0, 700.0, 815.0, 935.0]

fn home_x(name: Name) -> F64 { 72.0 + 140.0 * F64(Int(name)) }

fn placement(cow: Cow) -> Text {
  nearness = 1.0 - F64(cow.distance) / F64(far_side)
  way_home = 1.0 - F64(cow.distance) / F64(cow.name.grazes_at)
  grazing_x = grazing_xs[Int(cow.name)]
  x = grazing_x + (home_x(cow.name) - grazing_x) * way_home
  "translate({x.round_to(1)} {(498.0 + 152.0 * nearness).round_to(1)}) scale({(0.36 + 0.64 * nearness).round_to(3)})"
}

fn faces_left(cow: Cow) -> Bool {
  is_home_leftward = home_x(cow.name) < grazing_xs[Int(cow.name)]
  match cow.doing() {
    :home => false
    :leaving | :grazing => not is_home_leftward
    :approaching | :listening | :trotting => is_home_leftward
  }
}

view Animal(cow: Cow) {
  live doing = cow.doing()

  <g
    class="cow cow-{cow.name.name} is-{@doing.name}"
    transform={placement(cow)}
    role="img"
    aria-label="{cow.name.title}, who likes {cow.name.letter()}: {@doing.name}"
  >
    <ellipse class="ground" rx="58" ry="7"/>
    <g class="figure" class.faces-left={faces_left(cow)}><Body/><Head/></g>
    if @doing == :home { <text class="title" y="22">{cow.name.title}</text> }
  </g>
}

// It's the same size however far off she is, so that it can be read.
view Wish(cow: Cow) {
  live size = 1.0 + 1.4 * F64(cow.distance) / F64(far_side)

  <g transform="{placement(cow)} translate(0 -92) scale({@size.round_to(2)})">
    <g class="wish cow-{cow.name.name}">
      <path d="M0 0L-5 -7A13 13 0 1 1 5 -7Z"/>
      <text y="-13.5">
        if cow.is_called { "♥" } else { {cow.name.letter()} }
      </text>
    </g>
  </g>
}

view Body() {
  <path class="tail" d="M-47 -68Q-62 -62 -60 -36"/>
  <Leg x={-26} is_far={true} steps_first={false}/>
  <Leg x={32} is_far={true} steps_first={true}/>
  <path class="udder" d="M-27 -32a11 10 0 0 0 22 0ZM-21 -26v7M-12 -26v7"/>
  <Leg x={-38} is_far={false} steps_first={true}/>
  <Leg x={20} is_far={false} steps_first={false}/>
  <path
    class="coat"
    d="M-32 -80Q-4 -76 24 -81Q44 -80 44 -56Q44 -31 22 -30Q-4 -26 -30 -31Q-50 -33 -50 -58Q-50 -80 -32 -80Z"
  />
  <path
    class="patch"
    d="M-32 -80Q-22 -78.5 -12 -78.3Q-8 -62 -22 -60Q-26 -46 -40 -52Q-47 -55 -50 -58Q-50 -80 -32 -80ZM2 -58Q12 -68 20 -57Q28 -44 14 -39Q0 -37 -2 -46Q-3 -53 2 -58Z"
  />
}

view Leg(x: Int, is_far: Bool, steps_first: Bool) {
  <g transform="translate({x} -38)">
    <g class="leg" class.is-far={is_far} class.steps-first={steps_first}>
      <path class="coat" d="M-8 -4H8L5 34H-5Z"/>
      <path class="hoof" d="M-5.2 32H5.2L6 39H-5.500Z"/>
    </g>
  </g>
}

// The neck turns at the shoulder, and the face turns back the other way to stay upright.
view Head() {
  <g transform="translate(26 -58)">
    <g class="neck">
      <path class="throat" d="M0 0L24 -20"/>
      <g transform="translate(26 -24)">
        <g class="face">
          <path class="collar" d="M-17 8Q-14 28 0 30Q10 27 12 16"/>
          <path class="cowbell" d="M-6 29h10l3 13h-16Z"/>
          <path
            class="horns"
            d="M-9 -15Q-20 -17 -18 -29Q-14 -21 -5 -20ZM9 -15Q20 -17 18 -29Q14 -21 5 -20Z"
          />
          <path
            class="ears"
            d="M-12 -11Q-26 -19 -32 -7Q-22 2 -12 -3ZM12 -11Q26 -19 32 -7Q22 2 12 -3Z"
          />
          <path class="coat" d="M-15 -8Q-15 -21 0 -21T15 -8L13 12H-13Z"/>
          <path class="patch" d="M-8 -20Q0 -27 8 -20Q6 -11 0 -14Q-6 -11 -8 -20Z"/>
          <rect class="muzzle" x="-15" y="5" width="30" height="19" rx="9.5"/>
          <path class="eyes" d="M-7 -4v1M7 -4v1"/>
          <path class="nostrils" d="M-6 12v2M6 12v2"/>
        </g>
      </g>
    </g>
  </g>
}

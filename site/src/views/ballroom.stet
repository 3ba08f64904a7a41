// The room itself, behind everything that moves. `daylight` runs from 0 to 1 as the sun comes up.
import random
import ../picture { floor_line }
import ../rules/balloon { Look }
import ./leftovers

// Where the back wall meets the floor.
pub const skirting = 372.0

// The walls and the floor run on past the picture, in case the window has some other shape.
const overscan = 2000.0

const arch = "M-44 292V128A44 44 0 0 1 44 128V292Z"

pub view Ballroom(width: F64, daylight: F64) {
  live bays = max(2.0, (width / 190.0).round())
  live windows = List.filled_by(@bays.to_int_clamped(2, 20), i => (F64(i) + 0.5) * width / @bays)

  <Gradients/>
  <rect
    fill="url(#wall)"
    x={-overscan}
    y={-overscan}
    width={width + 2.0 * overscan}
    height={overscan + skirting}
  />
  <Woodwork width={width}/>
  <Floor width={width}/>
  for i, x in @windows key i {
    <g transform="translate({x} 0)">
      <TallWindow number={i} daylight={daylight}/>
      <path
        fill="url(#moonlight)"
        d="M-44 {skirting + 3.0}h88l{(x - width / 2.0) * 0.14 + 20.0} 76h-128Z"
      />
    </g>
    if i > 0 { <Sconce x={F64(i) * width / @bays}/> }
  }
  <leftovers.Leftovers width={width}/>
  <Confetti width={width}/>
  <rect
    class="sunlight"
    opacity={daylight * 0.55}
    x={-overscan}
    y={-overscan}
    width={width + 2.0 * overscan}
    height={3.0 * overscan}
  />
}

view Gradients() {
  <defs>
    <linearGradient id="wall" gradientUnits="userSpaceOnUse" x2="0" y2={skirting}>
      <stop offset="0" stop-color="#17122e"/>
      <stop offset="1" stop-color="#2e2450"/>
    </linearGradient>
    <linearGradient
      id="boards"
      gradientUnits="userSpaceOnUse"
      x2="0"
      y1={skirting}
      y2={picture.height}
    >
      <stop offset="0" stop-color="#2a1b29"/>
      <stop offset="1" stop-color="#472b2c"/>
    </linearGradient>
    <linearGradient id="sky" x2="0" y2="1">
      <stop offset="0" stop-color="#0b1436"/>
      <stop offset="1" stop-color="#2b4580"/>
    </linearGradient>
    <linearGradient id="dawn" x2="0" y2="1">
      <stop offset="0" stop-color="#6f9bd8"/>
      <stop offset="0.55" stop-color="#f0a9a6"/>
      <stop offset="0.9" stop-color="#ffd98f"/>
    </linearGradient>
    <linearGradient id="moonlight" x2="0" y2="1">
      <stop offset="0" stop-color="#a9c2ff" stop-opacity="0.17"/>
      <stop offset="1" stop-color="#a9c2ff" stop-opacity="0.02"/>
    </linearGradient>
    <radialGradient id="lamplight">
      <stop offset="0" stop-color="#ffc978" stop-opacity="0.38"/>
      <stop offset="0.35" stop-color="#ffb45e" stop-opacity="0.11"/>
      <stop offset="1" stop-color="#ffb45e" stop-opacity="0"/>
    </radialGradient>
    <pattern id="panels" width="63" height="60" y="308" patternUnits="userSpaceOnUse">
      <rect class="panel" x="7" y="10" width="49" height="40" rx="1.5"/>
    </pattern>
    <pattern id="dentils" width="12" height="10" patternUnits="userSpaceOnUse">
      <rect class="molding" y="1" width="7" height="5"/>
    </pattern>
  </defs>
}

view Woodwork(width: F64) {
  live span = width + 2.0 * overscan

  <g transform="translate({-overscan} 0)">
    <rect class="wainscot" y="306" width={@span} height={skirting - 306.0}/>
    <rect fill="url(#panels)" y="308" width={@span} height="58"/>
    <rect class="molding" y="304" width={@span} height="4"/>
    <rect class="molding" y={skirting - 6.0} width={@span} height="6"/>
    <rect class="molding" y="2" width={@span} height="8"/>
    <rect fill="url(#dentils)" y="10" width={@span} height="8"/>
  </g>
}

// The boards run toward the viewer, and fan out as they come.
view Floor(width: F64) {
  live seams = List
    .filled_by(81, i => F64(i - 40) * 24.0)
    .map(x => "M{width / 2.0 + x} {skirting}l{x * 0.5} 130")
    .join("")

  <rect
    fill="url(#boards)"
    x={-overscan}
    y={skirting}
    width={width + 2.0 * overscan}
    height={overscan}
  />
  <path class="seams" d={@seams}/>
}

view TallWindow(number: Int, daylight: F64) {
  <path fill="url(#sky)" d={arch}/>
  <path class="stars" d={stars(number)}/>
  if number == 1 {
    <path class="moon" d="M22 132a13 13 0 1 0 12 20a15 15 0 0 1-12-20Z"/>
  }
  <path class="dawn" fill="url(#dawn)" opacity={daylight} d={arch}/>
  <path
    class="trees"
    d="M-44 292V268q9-14 20-4q8-18 22-6q12-6 17 6q16-16 29-2V292Z"
    transform="scale({1 - number % 2 * 2} 1)"
  />
  <path class="glazing" d="M0 84V292M-44 128H44M-44 183H44M-44 238H44M0 128L-31 97M0 128L31 97"/>
  <path class="frame" d={arch}/>
  for side in [-1, 1] {
    <g transform="scale({side} 1)">
      <path class="curtain" d="M62 72H20C26 140 40 196 55 226C48 252 46 280 46 304H62Z"/>
      <path
        class="folds"
        d="M34 74C38 140 46 190 57 224M48 74C50 130 53 180 59 222M57 232C54 256 53 280 54 302"
      />
      <path class="brass" d="M53 226h10"/>
    </g>
  }
  <path class="brass" d="M-68 72H68"/>
}

fn stars(seed: Int) -> Text {
  var dice = random.new(seed)
  List.filled_by(9, _ => "M{dice.between(-34, 34)} {dice.between(106, 240)}h.1").join("")
}

view Sconce(x: F64) {
  <g transform="translate({x} 196)">
    <circle fill="url(#lamplight)" r="70"/>
    <path class="brass" d="M0 30V12M0 22C-10 26-11 16-11 6M0 22C10 26 11 16 11 6"/>
    <path class="shade" d="M-17 6l3-12h6l3 12ZM5 6l3-12h6l3 12Z"/>
  </g>
}

view Confetti(width: F64) {
  for number, look in Look.all key number {
    <path class="confetti" stroke={look.color} d={confetti(number, width)}/>
  }
}

fn confetti(seed: Int, width: F64) -> Text {
  var dice = random.new(seed), path = ""
  for _ in 0..(width / 90.0).to_int_clamped(0, 40) {
    (x, y) = (dice.float() * width, floor_line - 32.0 + dice.float() * 70.0)
    path.add("M{x.round()} {y.round()}l{dice.between(2, 4)} {dice.between(-1, 1)}")
  }

  path
}

// The helium tank, which is scenery. `fullness` runs from 0 to 1.

// The needle swings this many degrees to either side of upright.
const swing = 120.0

pub view Tank(x: F64, fullness: F64) {
  live angle = (2.0 * fullness - 1.0) * swing

  <g class="tank" transform="translate({x} 386)">
    <ellipse class="shadow" rx="20" ry="4"/>
    <path class="hose" d="M4-76C26-80 26-56 21-40S24-14 20-8"/>
    <path class="cylinder" d="M-13-2V-56A13 13 0 0 1 13-56V-2Q0 3-13-2Z"/>
    <path class="band" d="M-13-46H13V-28H-13Z"/>
    <text y="-33">"He"</text>
    <path class="shine" d="M-8-57V-50M-8-24V-7"/>
    <path class="tap" d="M0-68V-84M-7-76H6"/>
    <g transform="translate(0 -96)">
      <circle class="dial" r="13"/>
      <path class="scale" d="M-7.8 4.5A9 9 0 1 1 7.8 4.5"/>
      <path class="scale low" d="M-7.8 4.5A9 9 0 0 1-8.9-1.6"/>
      <path class="needle" transform="rotate({@angle.round()})" d="M0 2V-9.5"/>
    </g>
  </g>
}

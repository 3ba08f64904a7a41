// What else the two parties left behind: their bunting, a table of cake, and the chairs.
import ../rules/balloon { Look, Party }

pub view Leftovers(width: F64) {
  <Bunting party={:wedding} words="JUST MARRIED" from={0.0} to={width / 2.0 - 12.0}/>
  <Bunting party={:birthday} words="OTTO IS SEVEN" from={width / 2.0 + 12.0} to={width}/>
  <CakeTable x={width * 0.19}/>
  <Chairs x={width * 0.83}/>
}

// A flag for each letter, along a string that sags between two points of the ceiling.
view Bunting(party: Party, words: Str, from: F64, to: F64) {
  live colors = Look.all.filter(look => look.party == party)
  live spacing = min(24.0, (to - from) / F64(words.size + 1))
  live sag = (to - from) * 0.07

  <path class="string" d="M{from} 16Q{(from + to) / 2.0} {16.0 + 2.0 * @sag} {to} 16"/>
  for i, letter in words.bytes key i {
    if letter == ' ' { continue }
    offset = (F64(i) - F64(words.size - 1) / 2.0) * @spacing
    out = offset / ((to - from) / 2.0)
    <g
      class="flag"
      transform="translate({(from + to) / 2.0 + offset} {16.0 + @sag * (1.0 - out * out)}) rotate({-15.0 * out}) scale({@spacing / 24.0})"
    >
      <path fill={@colors[i % @colors.size].color} d="M-10 0H10V24L0 18L-10 24Z"/>
      <text y="14">"{Char(letter)}"</text>
    </g>
  }
}

view CakeTable(x: F64) {
  <g transform="translate({x} 386)">
    <ellipse class="shadow" rx="62" ry="5"/>
    <path class="cloth" d="M-50-62H50L55 0Q44 3 33 0T11 0T-11 0T-33 0T-55 0Z"/>
    <path class="creases" d="M-30-52L-33-2M-10-52L-11-2M10-52L11-2M30-52L33-2"/>
    <ellipse class="table-top" cy="-62" rx="50" ry="5"/>
    <path class="icing" d="M-30-63v-15h26v15ZM-25-78v-12h15v12Z"/>
    <path class="sponge" d="M-4-63v-15l7 2v13ZM-10-78v-12l4 1.5V-78Z"/>
    <path
      class="glass"
      d="M18-63h8m-4 0v-9c-4-2-4-8-3-13h6c1 5 1 11-3 13M33-63h8m-4 0v-9c-4-2-4-8-3-13h6c1 5 1 11-3 13"
    />
  </g>
}

view Chairs(x: F64) {
  <g transform="translate({x} 386)">
    <ellipse class="shadow" rx="58" ry="5"/>
    for rise in [0, 11, 22] { <Chair placement="translate(22 {-rise})"/> }
    <Chair placement="translate(-30 0) scale(-1 1)"/>
    <path class="hat" d="M-38-40l8-22l8 22Z"/>
    <circle class="bobble" cx="-30" cy="-63" r="2.5"/>
  </g>
}

view Chair(placement: Str) {
  <g transform={placement}>
    <path class="chair" d="M-17 0L-15-36H15L18 0M15-36L20-78M-16-16H16"/>
    <path class="cushion" d="M-14-38H12M17-52L19-74"/>
  </g>
}

// The mirror ball, which swings and throws spots of light round the room when it's hit.
import random
import ../picture { flipped }
import ../rules/room { Room, mirror_ball_radius }

const sparkle_seconds = 9.0

pub view MirrorBall(room: Room) {
  live age = min(room.seconds_since_sparkle, sparkle_seconds)
  live strength = 1.0 - @age / sparkle_seconds
  live middle = flipped(room.mirror_ball())
  live swing = 16.0 * @strength * @strength * (@age * 3.6).sin()
  live spots = spots_across(room.width)

  if @strength > 0.0 {
    <g
      class="spots"
      opacity={@strength.round_to(2)}
      transform="translate({(-260.0 * @strength * @strength).round_to(1)} 0)"
    >
      for size in [14, 9, 5, 3] { <path d={@spots} stroke-width={size}/> }
    </g>
  }
  <g transform="rotate({@swing.round_to(1)} {@middle.x} 10) translate({@middle.x} {@middle.y})">
    <radialGradient id="mirrors" cx="0.35" cy="0.3" r="0.8">
      <stop offset="0" stop-color="#f2f3ff"/>
      <stop offset="0.5" stop-color="#8f8fc0"/>
      <stop offset="1" stop-color="#3b3468"/>
    </radialGradient>
    <path class="chain" d="M0 0V{10.0 - @middle.y}"/>
    <circle fill="url(#mirrors)" r={mirror_ball_radius}/>
    <g class="facets">
      for across in [3, 9, 14] { <ellipse rx={across} ry={mirror_ball_radius}/> }
      <path d="M-11-14H11M-15-9H15M-18-3H18M-18 3H18M-15 9H15M-11 14H11"/>
    </g>
    <path class="twinkle" d="M-7-15l1.5 6.5L1-7l-6.5 1.5L-7 1l-1.5-6.5L-15-7l6.5-1.5Z"/>
  </g>
}

fn spots_across(width: F64) -> Text {
  var dice = random.new(7)
  List
    .filled_by(110, _ => "M{(dice.float() * (width + 260.0)).round()} {dice.between(20, 440)}h.1")
    .join("")
}

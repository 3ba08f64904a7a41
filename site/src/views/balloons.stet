// The balloons and their ribbons.
import ../outline
import ../picture { Pose, coordinates }
import ../rules/balloon { Balloon, Look }
import ../rules/room { Room }

pub view Shading() {
  <radialGradient id="sheen" cx="0.36" cy="0.28" r="0.8">
    <stop offset="0" stop-color="#fff" stop-opacity="0.5"/>
    <stop offset="0.42" stop-color="#fff" stop-opacity="0"/>
    <stop offset="0.62" stop-color="#241238" stop-opacity="0.08"/>
    <stop offset="1" stop-color="#241238" stop-opacity="0.55"/>
  </radialGradient>
}

pub view Ribbons(room: Room) {
  for number, ribbon in room.tangle.ribbons key number {
    color = room.balloons[ribbon.origin].look.color
    <path class="ribbon" fill={color} stroke={color} d={picture.ribbon_outline(room, ribbon)}/>
  }
}

pub view Balloons(room: Room) {
  for number, balloon in room.balloons key number {
    <g class="balloon" data-name={balloon.look.label} transform={placement(room, number)}>
      <Rubber look={balloon.look} shape={shape_of(balloon)}/>
    </g>
  }
}

fn placement(room: Room, number: Int) -> Text {
  Pose { middle, tilt, scale } = picture.pose_of(room, number)
  if room.balloons[number].is_burst() {
    return "translate({coordinates(middle)}) scale({scale.x.round_to(3)} {scale.y.round_to(3)})"
  }

  "translate({coordinates(middle)}) rotate({tilt.to_degrees().round_to(1)}) scale({scale.x.round_to(3)})"
}

pub type Shape = round | tight | torn

pub fn shape_of(balloon: Balloon) -> Shape {
  if balloon.is_burst() { :torn } else if balloon.is_tight() { :tight } else { :round }
}

pub view Rubber(look: Look, shape: Shape) {
  if shape == :torn { <Scrap look={look}/> } else { <Skin look={look}/> }

  // Rubber goes pale as it stretches, and it's marked as if it trembled.
  if shape == :tight {
    <g class="tight">
      <path class="stretched" d={outline.skin}/>
      <path
        class="tremble"
        d="M-112 22Q-120-14-108-48M-130 10Q-134-12-128-34M112 22Q120-14 108-48M130 10Q134-12 128-34"
      />
    </g>
  }
}

view Scrap(look: Look) {
  <g class="scrap">
    <path fill={look.color} d={outline.scrap}/>
    <path class="creases" d="M-4-70Q-30-24-28 30M6-70Q20-20 16 34M14-66Q50-30 52 14"/>
  </g>
}

// Each party printed its own design.
view Skin(look: Look) {
  <path fill={look.color} d={outline.lip}/>
  <path fill={look.color} d={outline.skin}/>
  match look.party {
    :wedding => <path class="print rings" d="M-16-20a26 26 0 1 0 .1 0ZM16-20a26 26 0 1 0 .1 0Z"/>
    :birthday => <path class="print seven" d="M-24-30H26Q2 2-4 46"/>
  }
  <path fill="url(#sheen)" d={outline.skin}/>
  <path class="glint" d="M-66-34Q-58-66-28-78"/>
}

// A balloon's color shows in the polished floor, more strongly as it comes down.
pub view Reflections(room: Room) {
  for number, balloon in room.balloons key number {
    position = balloon.body.position
    <ellipse
      cx={position.x.round_to(1)}
      cy={(picture.floor_line + 4.0 + position.y * 0.05).round_to(1)}
      rx={balloon.radius().round()}
      ry="4"
      fill={balloon.look.color}
      opacity={(0.3 - position.y / 1500.0).round_to(2)}
    />
  }
}

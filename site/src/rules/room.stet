// Everything in the ballroom.
import ./air { Air }
import ./clock { NightClock }
import ./balloon { Balloon, Look, helium_for }
import ./joint { Joint }
import ./loads { link_length, link_weight }
import ./tangle { Spot, Tangle }
import ./vector { Vector }

pub const ceiling = 400.0

// The guest's hand has a joint, which it takes to a place, or to another joint to make a knot.
pub type Hand = empty | holding(joint: Int, goal: Vector) | tying(joint: Int, target: Int)

// Balloon n is on ribbon n, and the ribbons after the last balloon's are offcuts.
pub data Room {
  width: F64,
  tangle: Tangle = Tangle(),
  joints: List<Joint> = [],
  balloons: List<Balloon> = [],
  hand: Hand = :empty,
  air: Air = Air {},
  clock: NightClock = NightClock(),

  // Time that has passed, but was too short for a step of motion.
  spare_seconds: F64 = 0.0,
}

pub fn Room.size(self) -> Vector { Vector { x: @width, y: ceiling } }

pub fn Room.joint_at(self, spot: Spot) -> Joint { @joints[@tangle.joint_at(spot)] }

pub fn Room.is_neck(self, spot: Spot) -> Bool { spot.along == 0 and spot.ribbon < @balloons.size }

// The end of a ribbon that's farthest from its head.
pub fn Room.tail_of(self, ribbon: Int) -> Spot {
  Spot { ribbon, along: @tangle.ribbons[ribbon].links() }
}

pub fn Room.ribbon_name(self, ribbon: Int) -> Text {
  owner = @balloons[@tangle.ribbons[ribbon].origin].look.label
  if ribbon < @balloons.size { "{owner}’s ribbon" } else { "{owner}’s offcut" }
}

// Makes a knot of two joints, at the place of the one that's kept.
pub fn Room.knot(edit self, moved: Int, kept: Int) { @tangle.tie(moved, kept) }

// Puts a balloon in the room at about the height where it would settle, with the rest of its ribbon
// trailing toward the middle of the floor.
pub fn Room.add_balloon(edit self, look: Look, x: F64, lift: F64, links: Int, leak: F64 = 0.0) {
  require @tangle.ribbons.size == @balloons.size

  // It leans a little, since one that was exactly upright could never topple.
  var balloon = Balloon {
    look,
    body: Joint { position: Vector { x: x + 1.0 } },
    neck: @joints.size,
    helium: helium_for(lift),
    leak,
  }

  highest = ceiling - balloon.radius() - balloon.stem()
  is_too_light = lift > F64(links) * link_weight
  height = if is_too_light {
    highest
  } else {
    (lift / link_weight * link_length).clamp(0.0, highest)
  }

  balloon.body.position.y = height + balloon.stem()
  @balloons.push(balloon)

  @tangle.add(links)
  trail = if x < @width / 2.0 { 0.55 } else { -0.55 }
  for along in 0..=links {
    left_over = F64(along) * link_length - height
    position = Vector { x: x + max(0.0, left_over) * trail, y: max(0.0, -left_over) }
    @joints.push(Joint { position, depth: meander(F64(@joints.size)) })
  }
}

fn meander(count: F64) -> F64 { 5.0 * (count * 0.9).sin() + 9.0 * (count * 0.17).sin() }

// Moves the walls. A wider room gains floor at both sides, and a narrower one squeezes everything
// together, so neither stretches a ribbon.
pub fn Room.resize(edit self, width: F64) {
  scale = min(1.0, width / @width)
  shift = max(0.0, width - @width) / 2.0
  for edit joint in @joints { joint.position.x = joint.position.x * scale + shift }
  for edit balloon in @balloons {
    balloon.body.position.x = balloon.body.position.x * scale + shift
  }

  @width = width
}

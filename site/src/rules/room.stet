// Everything in the ballroom.
import ./air { Air }
import ./clock { NightClock }
import ./badge { Badge }
import ./balloon { Balloon, Look, helium_for }
import ./joint { Joint }
import ./loads { link_length, link_weight }
import ./tangle { Spot, Tangle }
import ./vector { Vector }

pub const ceiling = 400.0
pub const mirror_ball_radius = 18.0

// The guest's hand has a joint, which it takes to a place, or to another joint to make a knot.
pub type Hand = empty | holding(joint: Int, goal: Vector) | tying(joint: Int, target: Int)

// Balloon n is on ribbon n, and the ribbons after the last balloon's are offcuts.
pub data Room {
  width: F64,
  tangle: Tangle = Tangle(),
  joints: List<Joint> = [],
  balloons: List<Balloon> = [],
  badges: List<Badge> = [],
  hand: Hand = :empty,
  air: Air = Air {},
  clock: NightClock = NightClock(),

  // Since a batted balloon last touched the mirror ball.
  seconds_since_sparkle: F64 = F64.infinity(),

  // Time that has passed, but was too short for a step of motion.
  spare_seconds: F64 = 0.0,
}

pub fn Room.size(self) -> Vector { Vector { x: @width, y: ceiling } }

pub fn Room.mirror_ball(self) -> Vector { Vector { x: @width / 2.0, y: 345.0 } }

pub fn Room.joint_at(self, spot: Spot) -> Joint { @joints[@tangle.joint_at(spot)] }

pub fn Room.is_neck(self, spot: Spot) -> Bool { spot.along == 0 and spot.ribbon < @balloons.size }

// The end of a ribbon that's farthest from its head.
pub fn Room.tail_of(self, ribbon: Int) -> Spot {
  Spot { ribbon, along: @tangle.ribbons[ribbon].links() }
}

pub fn Room.ribbon_name(self, ribbon: Int) -> Text {
  owner = @balloons[@tangle.ribbons[ribbon].origin].look.label
  if ribbon < @balloons.size { "{owner}’s ribbon" } else { "{owner}’s offcut" }
}

// Makes a knot of two joints, at the place of the one that's kept.
pub fn Room.knot(edit self, moved: Int, kept: Int) {
  @tangle.tie(moved, kept)
  for edit badge in @badges {
    if badge.joint == moved { badge.joint = kept }
  }
}

// How a balloon starts out. Unless `height` says where its neck is, it's where it would settle.
pub data Arrival { look: Look, lift: F64, links: Int, leak: F64 = 0.0, height: F64? = none }

pub fn Room.add_balloon(edit self, x: F64, arrival: Arrival) {
  require @tangle.ribbons.size == @balloons.size

  // It leans a little, since one that was exactly upright could never topple.
  var balloon = Balloon {
    look: arrival.look,
    body: Joint { position: Vector { x: x + 1.0 } },
    neck: @joints.size,
    helium: helium_for(arrival.lift),
    leak: arrival.leak,
  }

  links_lifted = max(0.0, arrival.lift / link_weight)
  settled = if links_lifted > F64(arrival.links) { ceiling } else { links_lifted * link_length }
  height = min(arrival.height else settled, ceiling - balloon.radius() - balloon.stem())
  balloon.body.position.y = height + balloon.stem()
  @balloons.push(balloon)
  @add_ribbon(Vector { x, y: height }, arrival.links)
}

// The ribbon hangs straight down, and what's left of it trails toward the middle of the floor.
fn Room.add_ribbon(edit self, head: Vector, links: Int) {
  @tangle.add(links)
  trail = if head.x < @width / 2.0 { 0.55 } else { -0.55 }
  for along in 0..=links {
    left_over = F64(along) * link_length - head.y
    position = Vector { x: head.x + max(0.0, left_over) * trail, y: max(0.0, -left_over) }
    @joints.push(Joint { position, depth: meander(F64(@joints.size)) })
  }
}

fn meander(count: F64) -> F64 { 5.0 * (count * 0.9).sin() + 9.0 * (count * 0.17).sin() }

// Moves the walls. A wider room gains floor at both sides, and a narrower one squeezes everything
// together, so neither stretches a ribbon.
pub fn Room.resize(edit self, width: F64) {
  scale = min(1.0, width / @width)
  shift = max(0.0, width - @width) / 2.0
  for edit joint in @joints { joint.position.x = joint.position.x * scale + shift }
  for edit balloon in @balloons {
    balloon.body.position.x = balloon.body.position.x * scale + shift
  }

  @width = width
}

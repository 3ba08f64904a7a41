// Everything in the ballroom.
import ./air { Air }
import ./clock { NightClock }
import ./badge { Badge }
import ./balloon { Balloon, Look, helium_for }
import ./joint { Joint }
import ./loads { link_length, link_weight }
import ./tangle { Spot, Tangle, is_rerouted }
import ./tank { full_tank, grams_in, tenths_per_balloon, tenths_per_puff }
import ./vector { Vector }

pub const ceiling = 400.0
pub const narrowest = 300.0
pub const widest = 1600.0
pub const mirror_ball_radius = 18.0

// The guest's hand has a joint, which it takes to a place, or to another joint to make a knot.
pub type Hand = empty | holding(joint: Int, goal: Vector) | tying(joint: Int, target: Int)

pub type Room {
  pub width: F64,
  pub readonly tangle: Tangle = Tangle(),
  pub readonly joints: List<Joint> = [],
  pub readonly balloons: List<Balloon> = [],
  pub readonly badges: List<Badge> = [],
  pub readonly hand: Hand = :empty,

  // What's left in the tank, in tenths of a gram.
  pub readonly tank_tenths: Int = 0,
  pub air: Air = Air {},
  pub clock: NightClock = NightClock(),

  // Since a batted balloon last touched the mirror ball.
  pub seconds_since_sparkle: F64 = F64.infinity(),

  // Time that has passed, but was too short for a step of motion.
  pub spare_seconds: F64 = 0.0,
}
  // Each joint has a position.
  claim @joints.size == @tangle.joint_count

  // Balloon n heads ribbon n, and the ribbons after the last balloon's are offcuts of those.
  claim @balloons.size <= @tangle.ribbons.size
  claim every ribbon in @tangle.ribbons { 0 <= ribbon.origin < @balloons.size }

  // A neck is never in a knot.
  claim every number in 0..@balloons.size {
    every other, ribbon in @tangle.ribbons {
      other == number or not ribbon.joints.has(@tangle.ribbons[number].head())
    }
  }

  // A badge is always on a ribbon's end, and never on a neck.
  claim every badge in @badges { @tangle.has_end_at(badge.joint) }
  claim every badge in @badges { can_grip(badge.joint, @tangle, @balloons.size) }

  // Whatever is done while a knot is on its way, it's still one that may be made.
  claim is_allowed(@hand, @tangle, @balloons.size)

  // The tank is never overfull or below empty.
  claim 0 <= @tank_tenths <= 10 * @balloons.size

  // Once the balloons have been brought, it gains only by letting one of them out.
  claim every method except [add_balloon, return_to_tank, edit_joints, edit_balloons] {
    @tank_tenths <= old @tank_tenths
  }

  // A balloon stays on its neck, and no link is lost or gained once the ribbons have been brought.
  claim every method except [edit_joints, edit_balloons] {
    @balloons.size >= old @balloons.size and every number in 0..old @balloons.size {
      @tangle.ribbons[number].head() == old @tangle.ribbons[number].head()
    }
  }
  claim every method except [add_balloon, edit_joints, edit_balloons] {
    @tangle.links_brought == old @tangle.links_brought
  }

// Whether the tank and each balloon hold just what they did.
pub spec fn has_same_helium(room: Room, before: Room) -> Bool {
  room.tank_tenths == before.tank_tenths
    and room.balloons.size == before.balloons.size
    and every i, balloon in before.balloons { identical(room.balloons[i].helium, balloon.helium) }
}

// Whether this is one of the joints, and isn't a balloon's neck.
fn can_grip(joint: Int, tangle: Tangle, balloon_count: Int) -> Bool {
  0 <= joint < tangle.joint_count
    and every number, ribbon in tangle.ribbons { number >= balloon_count or ribbon.head() != joint }
}

fn is_allowed(hand: Hand, tangle: Tangle, balloon_count: Int) -> Bool {
  match hand {
    :empty => true
    :holding(joint, _) => can_grip(joint, tangle, balloon_count)
    :tying(joint, target) => can_grip(joint, tangle, balloon_count)
      and can_grip(target, tangle, balloon_count)
      and tangle.can_tie(joint, target)
  }
}

pub fn Room.new(width: F64) -> Room { Room { width } }

// Returns none if these would break one of a room's claims.
pub fn Room.from_parts(
  width: F64,
  tangle: Tangle,
  joints: [Joint],
  balloons: [Balloon],
  badges: [Badge],
  hand: Hand,
  tank_tenths: Int,
) -> Room? {
  claim if result is some(room) {
    identical((room.width, room.tangle, room.hand), (width, tangle, hand))
      and identical(room.joints, joints)
      and identical(room.balloons, balloons)
      and room.badges == badges
      and room.tank_tenths == tank_tenths
  }

  (ribbons, count) = (tangle.ribbons, balloons.size)
  is_sound = joints.size == tangle.joint_count
    and count <= ribbons.size
    and ribbons.all(ribbon => 0 <= ribbon.origin < count)
    and ribbons[..count].all(ribbon => not tangle.is_knot(ribbon.head()))
    and badges.all(badge => tangle.has_end_at(badge.joint) and can_grip(badge.joint, tangle, count))
    and is_allowed(hand, tangle, count)
    and 0 <= tank_tenths <= full_tank(count)
  if is_sound {
    Room { width, tangle, joints, balloons, badges, hand, tank_tenths }
  } else {
    none
  }
}

// Other modules can change a joint or a balloon through these, but can't add or remove one.
pub fn Room.edit_joints(self) -> edit [Joint] { @joints }

pub fn Room.edit_balloons(self) -> edit [Balloon] { @balloons }

pub fn Room.tank_grams(self) -> F64 { grams_in(@tank_tenths) }

// From 0 for an empty tank to 1 for a full one.
pub fn Room.tank_fullness(self) -> F64 { F64(@tank_tenths) / F64(full_tank(@balloons.size)) }

// How many more tenths of a gram the tank could hold.
pub fn Room.tank_space(self) -> Int { full_tank(@balloons.size) - @tank_tenths }

pub fn Room.draw_puff(edit self) {
  proved require @tank_tenths >= tenths_per_puff

  @tank_tenths -= tenths_per_puff
}

// Only letting out may call this, as a claim in app.stet says.
pub fn Room.return_to_tank(edit self, tenths: Int) {
  proved require 0 <= tenths <= @tank_space()

  @tank_tenths += tenths
}

// The number of the joint that a balloon is on.
pub fn Room.neck_of(self, balloon: Int) -> Int { @tangle.ribbons[balloon].head() }

pub fn Room.size(self) -> Vector { Vector { x: @width, y: ceiling } }

pub fn Room.mirror_ball(self) -> Vector { Vector { x: @width / 2.0, y: 345.0 } }

pub fn Room.joint_at(self, spot: Spot) -> Joint { @joints[@tangle.joint_at(spot)] }

pub fn Room.is_neck(self, spot: Spot) -> Bool { spot.along == 0 and spot.ribbon < @balloons.size }

// The end of a ribbon that's farthest from its head.
pub fn Room.tail_of(self, ribbon: Int) -> Spot {
  Spot { ribbon, along: @tangle.ribbons[ribbon].links() }
}

pub fn Room.ribbon_name(self, ribbon: Int) -> Text {
  owner = @balloons[@tangle.ribbons[ribbon].origin].look.label
  if ribbon < @balloons.size { "{owner}’s ribbon" } else { "{owner}’s offcut" }
}

pub fn Room.set_hand(edit self, hand: Hand) {
  proved require is_allowed(hand, @tangle, @balloons.size)

  @hand = hand
}

// Makes a knot of two joints, at the place of the one that's kept, and leaves the hand empty.
pub fn Room.knot(edit self, moved: Int, kept: Int) {
  require is_allowed(:tying(moved, kept), @tangle, @balloons.size)
  claim every i, ribbon in @tangle.ribbons {
    is_rerouted(ribbon, old @tangle.ribbons[i], moved, kept)
  }

  // The badges of both joints end up on the knot.
  claim @badges == old @badges.map(badge => if badge.joint == moved {
    Badge { ..badge, joint: kept }
  } else {
    badge
  })

  @hand = :empty
  @tangle.tie(moved, kept)
  for edit badge in @badges {
    if badge.joint == moved { badge.joint = kept }
  }
}

// Frees a ribbon from a knot that has no badge on it. Its new joint starts out where the knot is.
pub fn Room.untie(edit self, spot: Spot) {
  require @tangle.has(spot)
  proved require @tangle.is_knot(@tangle.joint_at(spot))
  proved require every badge in @badges { badge.joint != @tangle.joint_at(spot) }

  @joints.push(@joint_at(spot))
  @tangle.untie(spot)
}

// Cuts a ribbon between its ends. The offcut's new end starts out where the cut is.
pub fn Room.cut(edit self, spot: Spot) {
  require @tangle.has(spot), 0 < spot.along < @tangle.ribbons[spot.ribbon].links()

  @joints.push(@joint_at(spot))
  _ = @tangle.cut(spot)
}

// Cuts the first link off a ribbon that no balloon is on.
pub fn Room.trim_head(edit self, ribbon: Int) {
  require @balloons.size <= ribbon < @tangle.ribbons.size, @tangle.ribbons[ribbon].links() >= 2

  @joints.push(@joint_at(Spot { ribbon, along: 1 }))
  @tangle.trim_head(ribbon)
}

pub fn Room.hang(edit self, take badge: Badge) {
  require @tangle.has_end_at(badge.joint), can_grip(badge.joint, @tangle, @balloons.size)

  @badges.push(badge)
}

pub fn Room.take_off_badge(edit self, number: Int) -> Badge { @badges.remove(number) }

// How a balloon starts out. Unless `height` says where its neck is, it's where it would settle.
pub data Arrival { look: Look, lift: F64, links: Int, leak: F64 = 0.0, height: F64? = none }

pub fn Room.add_balloon(edit self, x: F64, arrival: Arrival) {
  require @tangle.ribbons.size == @balloons.size

  // It leans a little, since one that was exactly upright could never topple.
  var balloon = Balloon {
    look: arrival.look,
    body: Joint { position: Vector { x: x + 1.0 } },
    helium: helium_for(arrival.lift),
    leak: arrival.leak,
  }

  links_lifted = max(0.0, arrival.lift / link_weight)
  settled = if links_lifted > F64(arrival.links) { ceiling } else { links_lifted * link_length }
  height = min(arrival.height else settled, ceiling - balloon.radius() - balloon.stem())
  balloon.body.position.y = height + balloon.stem()
  @balloons.push(balloon)
  @tank_tenths += tenths_per_balloon
  @tangle.add(arrival.links)
  lay_out_ribbon(edit @joints, Vector { x, y: height }, arrival.links, @width)
}

// The ribbon hangs straight down, and what's left of it trails toward the middle of the floor.
fn lay_out_ribbon(edit joints: List<Joint>, head: Vector, links: Int, room_width: F64) {
  trail = if head.x < room_width / 2.0 { 0.55 } else { -0.55 }
  for along in 0..=links {
    left_over = F64(along) * link_length - head.y
    position = Vector { x: head.x + max(0.0, left_over) * trail, y: max(0.0, -left_over) }
    joints.push(Joint { position, depth: meander(F64(joints.size)) })
  }
}

fn meander(count: F64) -> F64 { 5.0 * (count * 0.9).sin() + 9.0 * (count * 0.17).sin() }

// Moves the walls, evenly on both sides. A room gains and loses empty floor first, and only then is
// everything squeezed together, so no ribbon is stretched.
pub fn Room.resize(edit self, width: F64) {
  claim has_same_helium(self, old self)

  (middle, scale) = (@width / 2.0, @squeeze_for(width))
  for edit joint in @joints {
    joint.position.x = (joint.position.x - middle) * scale + width / 2.0
  }

  for edit balloon in @balloons {
    balloon.body.position.x = (balloon.body.position.x - middle) * scale + width / 2.0
  }

  @width = width
}

// The scale at which every ribbon and balloon fits between walls that are this far apart.
fn Room.squeeze_for(self, width: F64) -> F64 {
  var scale = 1.0
  for ribbon in @tangle.ribbons {
    for joint in ribbon.joints {
      scale = min(scale, width / 2.0 / (@joints[joint].position.x - @width / 2.0).abs())
    }
  }

  for balloon in @balloons {
    space = width / 2.0 - balloon.radius()
    scale = min(scale, space / (balloon.body.position.x - @width / 2.0).abs())
  }

  scale
}

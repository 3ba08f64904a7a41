// A room as a text, to be kept between visits. The text may have been damaged or written by hand,
// so nothing in it is trusted. A room comes back at rest, with no ribbon held.
import json { Json }
import ./aftermath
import ./badge { Badge, longest_name, most_on_an_end }
import ./balloon { Balloon, Look, helium_for, limp_helium, most_lift }
import ./clock { NightClock }
import ./joint { Joint }
import ./room { Arrival, Hand, Room, ceiling, narrowest, widest }
import ./tangle { Ribbon, Tangle }
import ./tank { full_tank, grams_in, tenths_per_puff }
import ./vector { Vector }

part proofs/kept

data KeptRoom {
  width: F64,
  minutes: F64,
  wakes_at: F64,
  joints: List<KeptJoint>,
  ribbons: List<KeptRibbon>,
  balloons: List<KeptBalloon>,
  badges: List<Badge>,

  // The two joints of a knot that's on its way.
  tying: (Int, Int)?,

  // A room that was kept before there was a tank has none, and gets a full one.
  puffs_left: Int?,

  // What the tank has beyond those whole puffs. An older room has none.
  odd_tenths: Int?,
}

KeptRoom is Json { is_saved = true }

data KeptJoint is Json { x: F64, y: F64, depth: F64 }
data KeptRibbon is Json { joints: List<Int>, origin: Int }

data KeptBalloon {
  look: Look,
  body: KeptJoint,
  helium: F64,
  carrying: F64,

  // An older room has none. Its `was_cut_loose` was also set by cuts that freed nothing.
  load_before_cut: F64?,
}

KeptBalloon is Json {
  load_before_cut as "cut_loose_from"
  removed = ["was_cut_loose"]
}

pub fn text_of(room: Room) -> Text { json.encode(packed(room)) }

// Returns none if the text can't be read, or isn't a room that the rules allow.
pub fn room_in(text: Str) -> Room? {
  claim never panics
  claim if result is some(room) {
    every balloon in room.balloons { balloon.lift() <= 4.0 }
  }

  unpacked(try json.try_decode<KeptRoom>(text))
}

// A room that comes back from its text is the room that it was.
pub proof fn a_room_comes_back_the_same(room: Room) {
  claim if room_in(text_of(room)) is some(back) { is_same_room(back, room) }
}

spec fn is_same_room(back: Room, room: Room) -> Bool {
  (ribbons, others) = (back.tangle.ribbons, room.tangle.ribbons)
  identical((back.width, back.clock), (room.width, room.clock))
    and back.tank_tenths == room.tank_tenths
    and ribbons.size == others.size
    and (every i, ribbon in others {
      ribbons[i].origin == ribbon.origin
        and ribbons[i].links() == ribbon.links()
        and every along, joint in ribbon.joints {
          identical(back.joints[ribbons[i].joints[along]].position, room.joints[joint].position)
            and is_same_point(back, ribbons[i].joints[along], room, joint)
        }
    })
    and back.badges.size == room.badges.size
    and (every i, badge in room.badges {
      back.badges[i] == Badge { ..badge, joint: back.badges[i].joint }
        and is_same_point(back, back.badges[i].joint, room, badge.joint)
    })
    and (if room.hand is :tying(joint, target) {
      back.hand is :tying(back_joint, back_target)
        and is_same_point(back, back_joint, room, joint)
        and is_same_point(back, back_target, room, target)
    } else {
      back.hand == :empty
    })
    and back.balloons.size == room.balloons.size
    and every i, balloon in room.balloons {
      identical(
        (back.balloons[i].look, back.balloons[i].helium, back.balloons[i].body.position),
        (balloon.look, balloon.helium, balloon.body.position),
      )
    }
}

// Whether the same ribbons run through a joint of each room, at the same places along them.
spec fn is_same_point(back: Room, back_joint: Int, room: Room, joint: Int) -> Bool {
  every i, ribbon in room.tangle.ribbons {
    every along, other in ribbon.joints {
      (back.tangle.ribbons.get(i)?.joints.get(along) == back_joint) == (other == joint)
    }
  }
}

fn packed(room: Room) -> KeptRoom {
  claim every back: Room {
    if is_unpacked(back, result) { is_same_room(back, room) }
  }

  // Each knot that's made leaves a joint unused. Numbering them afresh stops those from piling up.
  used = room.tangle.ribbons.flat_map(ribbon => ribbon.joints)
  KeptRoom {
    width: room.width,
    minutes: room.clock.minutes,
    wakes_at: room.clock.wakes_at,
    joints: used.map(joint => packed_joint(room.joints[joint])),
    ribbons: room.tangle.ribbons.map(ribbon => KeptRibbon {
      joints: ribbon.joints.map(it => number_in(used, it)),
      origin: ribbon.origin,
    }),
    balloons: room.balloons.map(packed_balloon),
    badges: room.badges.map(badge => Badge { ..badge, joint: number_in(used, badge.joint) }),
    tying: if room.hand is :tying(joint, target) {
      (number_in(used, joint), number_in(used, target))
    } else {
      none
    },
    puffs_left: room.tank_tenths / tenths_per_puff,
    odd_tenths: room.tank_tenths % tenths_per_puff,
  }
}

fn number_in(used: [Int], joint: Int) -> Int {
  used.find(joint) else panic("badges and the hand are only ever on ribbons")
}

fn packed_joint(joint: Joint) -> KeptJoint {
  KeptJoint { x: joint.position.x, y: joint.position.y, depth: joint.depth }
}

fn packed_balloon(balloon: Balloon) -> KeptBalloon {
  Balloon { look, body, helium, carrying, load_before_cut, .. } = balloon
  KeptBalloon { look, body: packed_joint(body), helium, carrying, load_before_cut }
}

fn unpacked(kept: KeptRoom) -> Room? {
  claim if result is some(room) { is_unpacked(room, kept) }
  claim if result is some(room) {
    every balloon in room.balloons { balloon.lift() <= 4.0 }
  }

  // These come first, so that the slower checks are never given more ribbon than a room has.
  arrivals = try aftermath.arrivals_of(kept.balloons.map(balloon => balloon.look))
  if not has_every_link(kept, arrivals) or not has_sound_figures(kept) { return none }

  var balloons = List<Balloon>()
  for number, balloon in kept.balloons {
    balloons.push(try unpacked_balloon(balloon, arrivals[number]))
  }

  tangle = try tangle_in(kept)
  if not kept.badges.all(badge => could_be_hung(badge, kept.badges, tangle)) { return none }

  hand = hand_in(kept)
  if hand is :tying(joint, target) and not [joint, target].all(it => is_on_a_ribbon(it, tangle)) {
    return none
  }

  joints = kept.joints.map(unpacked_joint)
  tank = try tank_in(kept)
  var room = try Room.from_parts(kept.width, tangle, joints, balloons, kept.badges, hand, tank)
  if not has_made_no_helium(room, arrivals) { return none }
  room.clock = try NightClock.from_parts(kept.minutes, kept.wakes_at)
  room
}

fn tangle_in(kept: KeptRoom) -> Tangle? {
  claim if result is some(tangle) { are_unpacked(tangle.ribbons, kept.ribbons) }

  var ribbons = List<Ribbon>()
  for ribbon in kept.ribbons {
    ribbons.push(try Ribbon.from_parts(ribbon.joints, ribbon.origin))
  }

  Tangle.from_parts(ribbons, kept.joints.size)
}

fn hand_in(kept: KeptRoom) -> Hand {
  if kept.tying is some((joint, target)) { :tying(joint, target) } else { :empty }
}

// In tenths of a gram, or none if it's too far out of range to count.
fn tank_in(kept: KeptRoom) -> Int? {
  puffs = kept.puffs_left else return full_tank(kept.balloons.size)
  (try puffs.checked_mul(tenths_per_puff)).checked_add(kept.odd_tenths else 0)
}

// A night has leaked for a second before it's first seen, which is far more than rounding can add.
fn has_made_no_helium(room: Room, arrivals: [Arrival]) -> Bool {
  room.tank_grams() + room.balloons.map(balloon => balloon.helium).sum()
    <= grams_in(full_tank(arrivals.size)) + arrivals.map(arrival => helium_for(arrival.lift)).sum()
}

// Each balloon is on its own ribbon, whose pieces add up to what it came with.
fn has_every_link(kept: KeptRoom, arrivals: [Arrival]) -> Bool {
  var missing = arrivals.map(arrival => arrival.links)
  for number, ribbon in kept.ribbons {
    if ribbon.joints.size < 2 or not (0 <= ribbon.origin < arrivals.size) { return false }
    if number < arrivals.size and ribbon.origin != number { return false }
    if ribbon.joints.size - 1 > missing[ribbon.origin] { return false }
    missing[ribbon.origin] -= ribbon.joints.size - 1
  }

  missing.all(links => links == 0)
    and kept.joints.size == kept.ribbons.flat_map(ribbon => ribbon.joints).size
}

fn has_sound_figures(kept: KeptRoom) -> Bool {
  narrowest <= kept.width <= widest
    and kept.joints.all(joint => is_inside(joint, kept.width))
    and kept.balloons.all(it => is_inside(it.body, kept.width) and it.carrying.is_finite())
    and kept.balloons.all(it => (it.load_before_cut else 0.0).is_finite())
}

// A change of window may round a joint to just beyond a wall.
fn is_inside(joint: KeptJoint, width: F64) -> Bool {
  -0.001 <= joint.x <= width + 0.001 and 0.0 <= joint.y <= ceiling and joint.depth.abs() <= 14.0
}

// A knot has the badges of all the ends that were tied there.
fn could_be_hung(badge: Badge, badges: [Badge], tangle: Tangle) -> Bool {
  ends = tangle.ribbons.count(ribbon => ribbon.ends_at(badge.joint))
  1 <= badge.name.char_count() <= longest_name
    and badges.count(other => other.joint == badge.joint) <= ends * most_on_an_end
}

fn is_on_a_ribbon(joint: Int, tangle: Tangle) -> Bool {
  tangle.ribbons.any(ribbon => ribbon.joints.has(joint))
}

fn unpacked_joint(joint: KeptJoint) -> Joint {
  Joint { position: Vector { x: joint.x, y: joint.y }, depth: joint.depth }
}

fn unpacked_balloon(balloon: KeptBalloon, arrival: Arrival) -> Balloon? {
  KeptBalloon { look, body, helium, carrying, load_before_cut } = balloon
  if not (helium == 0.0 or limp_helium <= helium <= helium_for(most_lift)) { return none }
  Balloon {
    look,
    body: unpacked_joint(body),
    helium,
    leak: arrival.leak,
    carrying,
    load_before_cut,
  }
}

// What the last guest can do to the room.
import ./air { Air }
import ./badge { Badge, Stock, most_on_an_end }
import ./freeing
import ./room { Room, has_same_helium }
import ./tangle { Spot, is_rerouted }
import ./vector { Vector }

const hardest_bat = 900.0

pub fn bat(edit room: Room, number: Int, velocity: Vector) {
  claim has_same_helium(room, old room)

  // A scrap can't be batted.
  claim if old room.balloons[number].is_burst() { identical(room, old room) }

  if room.balloons[number].is_burst() { return }
  neck = room.neck_of(number)
  edit balloon = room.edit_balloons()[number]
  balloon.body.velocity = velocity.limited_to(hardest_bat)
  balloon.seconds_since_bat = 0.0

  // The neck lags behind, which sets the balloon wobbling.
  room.edit_joints()[neck].velocity = balloon.body.velocity * 0.6
}

// A tap sends a balloon away from the hand, and upward unless it's hit from above.
pub fn tap(edit room: Room, number: Int, from: Vector) {
  balloon = room.balloons[number]
  away = (balloon.body.position - from) / balloon.radius()
  bat(edit room, number, (away + Vector { y: 0.55 }).with_length(560.0))
}

pub type Snip = cut(kept: Int, offcut: Int) | untied | badge_taken(name: Text) | too_short

// The scissors take off a badge if there's one at the spot, or else unpick a knot. Failing those,
// they cut as near the spot as they can.
pub fn snip(edit room: Room, spot: Spot) -> Snip {
  require room.tangle.has(spot), not room.is_neck(spot)
  spec before = old room
  spec whole = before.tangle.ribbons[spot.ribbon]
  spec links = whole.links()
  spec picked = whole.joints[spot.along]
  spec has_badge = any badge in before.badges { badge.joint == picked }
  spec is_knotted = any other, ribbon in before.tangle.ribbons {
    other != spot.ribbon and ribbon.joints.has(picked)
  }

  claim never panics
  claim has_same_helium(room, old room)
  claim room.tangle.links_brought == old room.tangle.links_brought
  claim if result is :cut(kept, offcut) { kept >= 1 and offcut >= 1 and kept + offcut == links }

  // Nothing comes apart except at the point that was picked, so no other knot drops its load.
  claim every ribbon in before.tangle.ribbons {
    every along in 0..ribbon.links() {
      (a, b) = (ribbon.joints[along], ribbon.joints[along + 1])
      a == picked or b == picked or share_a_ribbon(room, a, b)
    }
  }

  // It cuts whenever there's nothing else to do and there are two links to part.
  claim match result {
    :badge_taken(_) => has_badge
    :untied => not has_badge and is_knotted
    :cut(_, _) => not has_badge and not is_knotted
    :too_short => not has_badge and not is_knotted and links == 1
  }

  // The cut is where it was picked, or one link in from an end, and leaves the pieces reported.
  claim if result is :cut(kept, offcut) {
    room.tangle.ribbons[spot.ribbon].links() == kept
      and room.tangle.ribbons[before.tangle.ribbons.size].links() == offcut
  }

  claim if result is :cut(_, _) {
    (joints, new_end) = (whole.joints, before.joints.size)
    if spot.along == 0 {
      is_cut(room, before, Spot { ..spot, along: 1 }, joints[1..], [picked, new_end])
    } else {
      along = min(spot.along, links - 1)
      is_cut(
        room,
        before,
        Spot { ..spot, along },
        joints[..along + 1],
        [new_end] + joints[along + 1..],
      )
    }
  }

  // Untying frees the ribbon that was picked, and no other.
  claim if result is :untied {
    is_rerouted(room.tangle.ribbons[spot.ribbon], whole, picked, before.joints.size)
      and identical(room.joints, before.joints + [before.joints[picked]])
      and room.tangle.ribbons.size == before.tangle.ribbons.size
      and every other, ribbon in before.tangle.ribbons {
        other == spot.ribbon or room.tangle.ribbons[other] == ribbon
      }
  }

  // A badge comes off only if the snip says so, and then no ribbon is touched.
  claim match result {
    :badge_taken(name) => room.tangle == before.tangle
      and identical(room.joints, before.joints)
      and any number, badge in before.badges {
        badge.joint == picked
          and badge.name == name
          and room.badges == before.badges.without(number)
      }
    :too_short => identical(room, before)
    else => room.badges == before.badges
  }

  joint = room.tangle.joint_at(spot)
  if room.badges.find_last_where(badge => badge.joint == joint) is some(number) {
    return :badge_taken(room.take_off_badge(number).name)
  }

  if room.tangle.is_knot(joint) {
    freeing.note_cut(edit room, spot.ribbon, joint)
    room.untie(spot)
    return :untied
  }

  whole = room.tangle.ribbons[spot.ribbon].links()
  if whole == 1 { return :too_short }
  freeing.note_cut(edit room, spot.ribbon, joint)
  if spot.along == 0 {
    room.trim_head(spot.ribbon)
  } else {
    room.cut(Spot { ..spot, along: min(spot.along, whole - 1) })
  }

  ribbons = room.tangle.ribbons
  :cut(ribbons[spot.ribbon].links(), ribbons[ribbons.size - 1].links())
}

spec fn share_a_ribbon(room: Room, a: Int, b: Int) -> Bool {
  any ribbon in room.tangle.ribbons { ribbon.joints.has(a) and ribbon.joints.has(b) }
}

// Whether the room's ribbons are as they were, except that one is now in two pieces that run
// through these joints. The offcut is the last ribbon, and the last joint is a new one at the spot.
spec fn is_cut(
  room: Room,
  before: Room,
  spot: Spot,
  kept_joints: [Int],
  offcut_joints: [Int],
) -> Bool {
  (ribbons, earlier) = (room.tangle.ribbons, before.tangle.ribbons)
  if not before.tangle.has(spot) or ribbons.size != earlier.size + 1 { return false }
  (whole, kept, offcut) = (earlier[spot.ribbon], ribbons[spot.ribbon], ribbons[earlier.size])
  kept.joints == kept_joints
    and offcut.joints == offcut_joints
    and kept.origin == whole.origin
    and offcut.origin == whole.origin
    and identical(room.joints, before.joints + [before.joint_at(spot)])
    and every other, ribbon in earlier { other == spot.ribbon or ribbons[other] == ribbon }
}

// Picks up a ribbon. Returns false if the hand is still busy with a knot.
pub fn take_hold(edit room: Room, spot: Spot) -> Bool {
  require room.tangle.has(spot), not room.is_neck(spot)
  claim never panics
  claim has_same_helium(room, old room)
  claim result == (old room.hand is not :tying(_, _))
  claim if result {
    room.hand is :holding(joint, _) and joint == room.tangle.joint_at(spot)
  } else {
    identical(room, old room)
  }

  if room.hand is :tying(_, _) { return false }
  room.set_hand(:holding(room.tangle.joint_at(spot), room.joint_at(spot).position))
  true
}

pub fn lead(edit room: Room, to: Vector) {
  if room.hand is :holding(joint, _) { room.set_hand(:holding(joint, to)) }
}

// Leads on from where the hand was heading, and stops at the walls, the floor and the ceiling.
pub fn lead_by(edit room: Room, distance: Vector) {
  :holding(_, goal) = room.hand else return
  (to, size) = (goal + distance, room.size())
  lead(edit room, Vector { x: to.x.clamp(0.0, size.x), y: to.y.clamp(0.0, size.y) })
}

// A knot that has been begun is still finished.
pub fn let_go(edit room: Room) {
  if room.hand is :holding(_, _) { room.set_hand(:empty) }
}

pub fn can_tie_to(room: Room, spot: Spot) -> Bool {
  :holding(joint, _) = room.hand else return false
  not room.is_neck(spot) and room.tangle.can_tie(joint, room.tangle.joint_at(spot))
}

// Sets off to carry what's held to a spot on another ribbon, where it will be knotted.
pub fn tie_to(edit room: Room, spot: Spot) -> Bool {
  require room.tangle.has(spot)
  spec target = old room.tangle.joint_at(spot)
  claim never panics
  claim has_same_helium(room, old room)

  // It's refused only at a neck, or if it would tie some ribbon to itself.
  claim result
    == (old room.hand is :holding(held, _)
      and not room.is_neck(spot)
      and every ribbon in room.tangle.ribbons {
        not (ribbon.joints.has(held) and ribbon.joints.has(target))
      })

  claim if result {
    old room.hand is :holding(held, _) and room.hand == :tying(held, target)
  } else {
    identical(room, old room)
  }

  :holding(joint, _) = room.hand else return false
  if not can_tie_to(room, spot) { return false }
  room.set_hand(:tying(joint, room.tangle.joint_at(spot)))
  true
}

// The end of the ribbon that's nearer the spot, leaving out one that a balloon is on.
pub fn end_near(room: Room, spot: Spot) -> Spot {
  require room.tangle.has(spot)
  spec links = room.tangle.ribbons[spot.ribbon].links()
  claim result.ribbon == spot.ribbon and (result.along == 0 or result.along == links)
  claim if spot.ribbon < room.balloons.size {
    result.along == links
  } else {
    (result.along - spot.along).abs() * 2 <= links
  }

  (head, tail) = (Spot { ..spot, along: 0 }, room.tail_of(spot.ribbon))
  if room.is_neck(head) or spot.along * 2 >= tail.along { tail } else { head }
}

// Returns false if the end has no room for another.
pub fn hang_badge(edit room: Room, near: Spot, name: Str, stock: Stock) -> Bool {
  require room.tangle.has(near)
  spec end = old room.tangle.joint_at(end_near(old room, near))
  claim never panics
  claim has_same_helium(room, old room)
  claim result == (old room.badges.count(badge => badge.joint == end) < 3)
  claim if result {
    room.badges == old room.badges + [Badge { name, stock, joint: end }]
  } else {
    identical(room, old room)
  }

  joint = room.tangle.joint_at(end_near(room, near))
  if room.badges.count(badge => badge.joint == joint) >= most_on_an_end { return false }
  room.hang(Badge { name, stock, joint })
  true
}

pub fn doze(edit room: Room) { room.clock.doze() }

// Carries on in a room that Undo, Redo or a new visit has brought back. The walls and the vents
// stay as they are now, and whatever was in hand is dropped.
pub fn resume(edit room: Room, width: F64, air: Air) {
  spec saved = old room
  claim identical((room.width, room.air), (width, air))
  claim identical((room.tangle, room.badges, room.clock), (saved.tangle, saved.badges, saved.clock))
  claim if saved.hand is :tying(_, _) { room.hand == saved.hand } else { room.hand == :empty }

  // Everything is as high as it was, and neither a balloon nor the tank has leaked.
  claim room.tank_tenths == saved.tank_tenths
  claim every i, joint in saved.joints { identical(room.joints[i].position.y, joint.position.y) }
  claim room.balloons.size == saved.balloons.size and every i, balloon in saved.balloons {
    identical(room.balloons[i].body.position.y, balloon.body.position.y)
      and identical(room.balloons[i].helium, balloon.helium)
  }

  room.resize(width)
  room.air = air
  let_go(edit room)
}

// How the room moves on by itself. Nothing here decides how high a balloon hovers, or what share of
// a load it takes. Those come out of the forces in loads.stet.
import ./badge { Badge }
import ./balloon { Balloon, neck_bulk, neck_weight }
import ./joint { Bulk, Joint, step }
import ./loads { Link, links_of }
import ./room { Hand, Room, has_same_helium, mirror_ball_radius }
import ./tangle { is_rerouted }
import ./vector { Vector }

part proofs/motion

// Each link adds this to the joint at either end of it.
const half_link = Bulk { inertia: 0.13, drag: 0.26 }

// The floor clings a little even to ribbon that lies limp on it.
const floor_drag = 0.5

const hand_speed = 650.0
const knotting_reach = 4.0

// What a joint has to move, the wind that it's in, and the weight that's on it apart from ribbon.
// These change slowly, so they're worked out once for all the steps of a frame.
data Burden { bulk: Bulk, wind: Vector, grams: F64 = 0.0 }

pub fn advance(edit room: Room, seconds: F64) {
  // Only a step moves anything.
  claim if take_step never called { is_unmoved(room, old room) }
  claim room.tangle.links_brought == old room.tangle.links_brought
  claim never panics
  claim has_only_leaked(room, old room, seconds)

  pass_time(edit room, seconds)
  spec aged = room
  burdens = burdens_in(room)
  room.spare_seconds += seconds
  while room.spare_seconds >= step {
    invariant has_same_helium(room, aged)

    room.spare_seconds -= step
    take_step(edit room, burdens)
  }

  finish_knot(edit room)
  if room.balloons.any(balloon => hits_mirror_ball(room, balloon)) {
    room.seconds_since_sparkle = 0.0
  }
}

spec fn is_unmoved(room: Room, before: Room) -> Bool {
  identical(room.joints, before.joints)
    and room.balloons.size == before.balloons.size
    and every number, balloon in room.balloons {
      identical(balloon.body, before.balloons[number].body)
    }
}

// Time leaves the tank alone, adds to no balloon, and neither bursts one nor mends one.
spec fn has_only_leaked(room: Room, before: Room, seconds: F64) -> Bool {
  room.tank_tenths == before.tank_tenths
    and room.balloons.size == before.balloons.size
    and every i, balloon in before.balloons {
      if 0.0 <= seconds <= 1e4
          and 0.0 <= before.clock.minutes <= 360.0
          and 0.0 <= balloon.leak <= 1e4
          and 0.0 <= balloon.helium <= 1e4 {
        room.balloons[i].helium <= balloon.helium
          and room.balloons[i].is_burst() == balloon.is_burst()
      }
    }
}

fn pass_time(edit room: Room, seconds: F64) {
  claim has_only_leaked(room, old room, seconds)

  hours = room.clock.tick(seconds)
  room.air.seconds += seconds
  room.seconds_since_sparkle += seconds
  for edit balloon in room.edit_balloons() {
    balloon.age(hours)
    balloon.seconds_since_bat += seconds
  }
}

fn finish_knot(edit room: Room) {
  // A knot is made as soon as its two joints have met, and at no other time.
  claim if old room.hand is :tying(joint, target)
      and old room.joints[joint].position.distance_to(old room.joints[target].position) < 4.0 {
    room.hand == :empty
      and is_unmoved(room, old room)
      and room.tangle.ribbons.size == old room.tangle.ribbons.size
      and every i, ribbon in room.tangle.ribbons {
        is_rerouted(ribbon, old room.tangle.ribbons[i], joint, target)
      }
  } else {
    identical(room, old room)
  }

  :tying(joint, target) = room.hand else return
  if room.joints[joint].position.distance_to(room.joints[target].position) < knotting_reach {
    room.knot(joint, target)
  }
}

// One that only drifts by doesn't count.
fn hits_mirror_ball(room: Room, balloon: Balloon) -> Bool {
  reach = balloon.radius() + mirror_ball_radius
  not balloon.is_burst()
    and balloon.seconds_since_bat < 2.5
    and balloon.body.position.distance_to(room.mirror_ball()) < reach
}

// What weighs on a joint apart from ribbon: its rubber if it's a neck, and its badges.
spec fn grams_on(joint: Int, is_neck: Bool, badges: [Badge]) -> F64 {
  badge = badges.last() else return if is_neck { 0.5 } else { 0.0 }
  others = grams_on(joint, is_neck, badges[..badges.size - 1])
  if badge.joint == joint { others + badge.stock.grams } else { others }
}

spec fn is_neck(joint: Int, room: Room) -> Bool {
  any number in 0..room.balloons.size { room.neck_of(number) == joint }
}

spec fn are_burdens_of(room: Room, burdens: [Burden]) -> Bool {
  burdens.size == room.joints.size and every i, burden in burdens {
    identical(burden.grams, grams_on(i, is_neck(i, room), room.badges))
  }
}

fn burdens_in(room: Room) -> List<Burden> {
  claim are_burdens_of(room, result)

  var link_counts = List.filled(room.joints.size, 0.0)
  for ribbon in room.tangle.ribbons {
    for along in 0..ribbon.links() {
      link_counts[ribbon.joints[along]] += 1.0
      link_counts[ribbon.joints[along + 1]] += 1.0
    }
  }

  var burdens = List<Burden>()
  for i, joint in room.joints {
    // A loose end counts as two links, since a lighter joint would shake.
    var bulk = half_link * max(2.0, link_counts[i])
    if joint.is_on_floor() { bulk.drag += floor_drag }
    burdens.push(Burden { bulk, wind: room.air.wind_at(joint.position, room.width) })
  }

  for number in 0..room.balloons.size {
    invariant every i, burden in burdens {
      identical(
        burden.grams,
        grams_on(i, any earlier in 0..number { room.neck_of(earlier) == i }, []),
      )
    }

    burdens[room.neck_of(number)].bulk += neck_bulk
    burdens[room.neck_of(number)].grams += neck_weight
  }

  for number, badge in room.badges {
    invariant every i, burden in burdens {
      identical(burden.grams, grams_on(i, is_neck(i, room), room.badges[..number]))
    }

    burdens[badge.joint].bulk += badge.bulk()
    burdens[badge.joint].grams += badge.stock.grams
  }

  burdens
}

// All that ribbon does to a joint: its taut links pull it, and what hangs of them all weighs on it.
spec fn ribbon_force(joint: Int, joints: [Joint], links: [Link]) -> Vector {
  pull = loads.pull_at(joint, joints, links)
  Vector { x: pull.x, y: pull.y - loads.weight_at(joint, joints, links) }
}

// Whatever else in the room is moved, the ribbons do the same to a joint, so long as its taut links
// stay as they are, and its slack ones stay slack and hang as far.
pub proof fn a_load_passes_only_through_taut_links(
  joint: Int,
  joints: [Joint],
  others: [Joint],
  links: [Link],
) {
  require every link in links {
    if link.head == joint or link.tail == joint {
      every end in [link.head, link.tail] {
        identical(loads.joint_numbered(end, joints), loads.joint_numbered(end, others))
          or (not loads.is_taut_at(joint, link, joints)
            and not loads.is_taut_at(joint, link, others)
            and identical(loads.height(end, joints), loads.height(end, others)))
      }
    }
  }

  claim identical(ribbon_force(joint, joints, links), ribbon_force(joint, others, links))
}

// A joint after a step of some force, and of its own burden.
spec fn stepped(joint: Joint, force: Vector, burden: Burden, room_size: Vector) -> Joint {
  var after = joint
  after.push(force - Vector { y: burden.grams }, burden.wind, burden.bulk)
  after.move(room_size)
  after
}

// A balloon's body after a step in which nothing touches it but its own neck.
spec fn floated_alone(balloon: Balloon, neck: Joint, wind: Vector, room_size: Vector) -> Joint {
  var after = balloon
  after.float(Vector {} - balloon.pull_on_neck(neck), wind, room_size)
  after.body
}

spec fn rises_as(body: Joint, other: Joint) -> Bool {
  identical(body.position.y, other.position.y) and identical(body.velocity.y, other.velocity.y)
}

// Whether two rooms have the same walls, and the same things tied together, wherever those are.
spec fn is_tied_alike(room: Room, other: Room) -> Bool {
  identical(
    (room.width, room.tangle, room.badges, room.hand),
    (other.width, other.tangle, other.badges, other.hand),
  ) and room.balloons.size == other.balloons.size
}

spec fn is_in_hand(joint: Int, hand: Hand) -> Bool {
  match hand {
    :empty => false
    :holding(held, _) => joint == held
    :tying(held, target) => joint == held or joint == target
  }
}

// Where a step leaves a joint that the hand is taking to a goal.
spec fn carried(place: Vector, goal: Vector, room_size: Vector) -> Vector {
  var joint = Joint { position: place }
  carry(edit joint, goal)
  joint.move(room_size)
  joint.position
}

spec fn is_inside(place: Vector, room_size: Vector) -> Bool {
  0.0 <= place.x <= room_size.x <= 1600.0 and 0.0 <= place.y <= room_size.y <= 400.0
}

// Whether a gap has lost at least a two-thousandth of its width and of its height.
spec fn is_narrower(gap: Vector, earlier: Vector) -> Bool {
  gap.x.abs() <= earlier.x.abs() * 0.9995 + 1e-9 and gap.y.abs() <= earlier.y.abs() * 0.9995 + 1e-9
}

spec fn is_knot_nearer(room: Room, before: Room) -> Bool {
  :tying(joint, target) = before.hand else return true
  (place, goal) = (before.joints[joint].position, before.joints[target].position)
  if not is_inside(place, before.size()) or not is_inside(goal, before.size()) { return true }
  room.joints.size == before.joints.size
    and room.joints[target].position == goal
    and is_narrower(goal - room.joints[joint].position, goal - place)
}

fn take_step(edit room: Room, burdens: [Burden]) {
  proved require are_burdens_of(room, burdens)
  spec before = old room
  spec links = links_of(before.tangle.ribbons)
  claim is_tied_alike(room, before) and has_same_helium(room, before)

  // A joint that isn't in hand feels its own links and its own burden, and nothing else.
  claim every i, joint in before.joints {
    if not is_neck(i, before) and not is_in_hand(i, before.hand) {
      identical(
        room.joints[i],
        stepped(joint, ribbon_force(i, before.joints, links), burdens[i], before.size()),
      )
    }
  }

  // A neck feels its own balloon too.
  claim every number, balloon in before.balloons {
    i = before.neck_of(number)
    force = ribbon_force(i, before.joints, links) + balloon.pull_on_neck(before.joints[i])
    identical(room.joints[i], stepped(before.joints[i], force, burdens[i], before.size()))
  }

  // A balloon rises or sinks just as it would with nothing in the room but its own neck.
  claim every number, balloon in before.balloons {
    i = before.neck_of(number)
    alone = floated_alone(balloon, before.joints[i], burdens[i].wind, before.size())
    rises_as(room.balloons[number].body, alone)
  }

  // However it's loaded, a knot that's on its way draws nearer.
  claim is_knot_nearer(room, before)

  var forces = ribbon_forces(room)
  float_balloons(edit room, edit forces, burdens)
  move_joints(edit room, forces, burdens)
  proof if before.hand is :tying(joint, target) {
    (place, goal) = (before.joints[joint].position, before.joints[target].position)
    if is_inside(place, before.size()) and is_inside(goal, before.size()) {
      carrying_narrows_the_gap(place, goal, before.size())
    }
  }
}

fn ribbon_forces(room: Room) -> List<Vector> {
  claim result.size == room.joints.size
  claim every i, force in result {
    identical(force, ribbon_force(i, room.joints, links_of(room.tangle.ribbons)))
  }

  weights = loads.weights(room.joints, room.tangle.ribbons)
  var forces = loads.pulls(room.joints, room.tangle.ribbons)
  for i, edit force in forces { force.y -= weights[i] }
  forces
}

// Moves each balloon's body, and adds its pull to the force on its neck.
fn float_balloons(edit room: Room, edit forces: List<Vector>, burdens: [Burden]) {
  require forces.size == room.joints.size, burdens.size == room.joints.size
  spec before = old room
  claim is_tied_alike(room, before) and identical(room.joints, before.joints)
  claim has_same_helium(room, before)
  claim forces.size == old forces.size
  claim every i, force in forces { is_neck(i, before) or identical(force, old forces[i]) }
  claim every number, balloon in before.balloons {
    i = before.neck_of(number)
    identical(forces[i], old forces[i] + balloon.pull_on_neck(before.joints[i]))
  }

  claim every number, balloon in before.balloons {
    i = before.neck_of(number)
    rises_as(
      room.balloons[number].body,
      floated_alone(balloon, before.joints[i], burdens[i].wind, before.size()),
    )
  }

  jostles = jostles_in(room)
  size = room.size()
  for i, edit balloon in room.edit_balloons() {
    invariant every number in 0..before.balloons.size {
      at = before.neck_of(number)
      identical(
        forces[at],
        if number < i {
          old forces[at] + before.balloons[number].pull_on_neck(before.joints[at])
        } else {
          old forces[at]
        },
      )
    }

    neck = room.tangle.ribbons[i].head()
    balloon.carrying += (-forces[neck].y - balloon.carrying) * step * 5.0
    pull = balloon.pull_on_neck(room.joints[neck])
    forces[neck] += pull
    balloon.float(jostles[i] - pull, burdens[neck].wind, size)
    prove identical(jostles[i].y, 0.0)
    prove rises_as(
      balloon.body,
      floated_alone(before.balloons[i], before.joints[neck], burdens[neck].wind, size),
    )
  }
}

fn move_joints(edit room: Room, forces: [Vector], burdens: [Burden]) {
  require forces.size == room.joints.size, burdens.size == room.joints.size
  spec before = old room
  claim is_tied_alike(room, before) and identical(room.balloons, before.balloons)
  claim room.tank_tenths == before.tank_tenths
  claim every i, joint in before.joints {
    is_in_hand(i, before.hand)
      or identical(room.joints[i], stepped(joint, forces[i], burdens[i], before.size()))
  }

  claim if before.hand is :tying(joint, target) {
    every i in [joint, target] {
      identical(
        room.joints[i].position,
        carried(before.joints[i].position, before.joints[target].position, before.size()),
      )
    }
  }

  size = room.size()
  for i, edit joint in room.edit_joints() {
    joint.push(forces[i] - Vector { y: burdens[i].grams }, burdens[i].wind, burdens[i].bulk)
  }

  move_hand(edit room)
  spec steered = room.joints
  for edit joint in room.edit_joints() { joint.move(size) }
  prove every i, joint in steered { identical(room.joints[i], moved(joint, size)) }
}

// The hand is far stronger than anything that it holds, so it simply sets the joint's velocity.
fn move_hand(edit room: Room) {
  match room.hand {
    :empty => {}
    :holding(joint, place) => carry(edit room.edit_joints()[joint], place)
    :tying(joint, target) => {
      // The target is held still, or one that's joined to the other could be chased for ever.
      place = room.joints[target].position
      carry(edit room.edit_joints()[target], place)
      carry(edit room.edit_joints()[joint], place)
    }
  }
}

fn carry(edit joint: Joint, goal: Vector) {
  joint.velocity = ((goal - joint.position) * 30.0).limited_to(hand_speed)
}

fn jostles_in(room: Room) -> List<Vector> {
  claim result.size == room.balloons.size and every push in result { identical(push.y, 0.0) }

  var pushes = List.filled(room.balloons.size, Vector {})
  for i, balloon in room.balloons {
    for j in 0..i {
      push = balloon.jostled_by(room.balloons[j])
      pushes[i] += push
      pushes[j] -= push
    }
  }

  pushes
}

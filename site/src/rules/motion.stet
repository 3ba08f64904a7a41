// How the room moves on by itself. Nothing here decides how high a balloon hovers, or what share of
// a load it takes. Those come out of the forces in loads.stet.
import ./balloon { Balloon, neck_bulk, neck_weight }
import ./joint { Bulk, Joint, step }
import ./loads
import ./room { Room, mirror_ball_radius }
import ./vector { Vector }

// Each link adds this to the joint at either end of it.
const half_link = Bulk { inertia: 0.13, drag: 0.26 }

// The floor clings a little even to ribbon that lies limp on it.
const floor_drag = 0.5

const hand_speed = 650.0
const knotting_reach = 4.0

// What a joint has to move, the wind that it's in, and the weight that's on it apart from ribbon.
// These change slowly, so they're worked out once for all the steps of a frame.
data Burden { bulk: Bulk, wind: Vector, grams: F64 = 0.0 }

pub fn advance(edit room: Room, seconds: F64) {
  pass_time(edit room, seconds)
  burdens = burdens_in(room)
  room.spare_seconds += seconds
  while room.spare_seconds >= step {
    room.spare_seconds -= step
    take_step(edit room, burdens)
  }

  finish_knot(edit room)
  if room.balloons.any(balloon => hits_mirror_ball(room, balloon)) {
    room.seconds_since_sparkle = 0.0
  }
}

fn pass_time(edit room: Room, seconds: F64) {
  hours = room.clock.tick(seconds)
  room.air.seconds += seconds
  room.seconds_since_sparkle += seconds
  for edit balloon in room.edit_balloons() {
    balloon.age(hours)
    balloon.seconds_since_bat += seconds
  }
}

fn finish_knot(edit room: Room) {
  :tying(joint, target) = room.hand else return
  if room.joints[joint].position.distance_to(room.joints[target].position) < knotting_reach {
    room.knot(joint, target)
  }
}

// One that only drifts by doesn't count.
fn hits_mirror_ball(room: Room, balloon: Balloon) -> Bool {
  reach = balloon.radius() + mirror_ball_radius
  balloon.seconds_since_bat < 2.5 and balloon.body.position.distance_to(room.mirror_ball()) < reach
}

fn burdens_in(room: Room) -> List<Burden> {
  var link_counts = List.filled(room.joints.size, 0.0)
  for ribbon in room.tangle.ribbons {
    for along in 0..ribbon.links() {
      link_counts[ribbon.joints[along]] += 1.0
      link_counts[ribbon.joints[along + 1]] += 1.0
    }
  }

  var burdens = List<Burden>()
  for i, joint in room.joints {
    // A loose end counts as two links, since a lighter joint would shake.
    var bulk = half_link * max(2.0, link_counts[i])
    if joint.is_on_floor() { bulk.drag += floor_drag }
    burdens.push(Burden { bulk, wind: room.air.wind_at(joint.position, room.width) })
  }

  for number in 0..room.balloons.size {
    burdens[room.neck_of(number)].bulk += neck_bulk
    burdens[room.neck_of(number)].grams += neck_weight
  }

  for badge in room.badges {
    burdens[badge.joint].bulk += badge.bulk()
    burdens[badge.joint].grams += badge.stock.grams
  }

  burdens
}

fn take_step(edit room: Room, burdens: [Burden]) {
  weights = loads.weights(room.joints, room.tangle.ribbons)
  var forces = loads.pulls(room.joints, room.tangle.ribbons)
  for i, edit force in forces { force.y -= weights[i] }

  jostles = jostles_in(room)
  size = room.size()
  for i, edit balloon in room.edit_balloons() {
    neck = room.tangle.ribbons[i].head()
    balloon.carrying += (-forces[neck].y - balloon.carrying) * step * 5.0
    pull = balloon.pull_on_neck(room.joints[neck])
    forces[neck] += pull
    balloon.float(jostles[i] - pull, burdens[neck].wind, size)
  }

  for i, edit joint in room.edit_joints() {
    joint.push(forces[i] - Vector { y: burdens[i].grams }, burdens[i].wind, burdens[i].bulk)
  }

  move_hand(edit room)
  for edit joint in room.edit_joints() { joint.move(size) }
}

// The hand is far stronger than anything that it holds, so it simply sets the joint's velocity.
fn move_hand(edit room: Room) {
  match room.hand {
    :empty => {}
    :holding(joint, place) => carry(edit room.edit_joints()[joint], place)
    :tying(joint, target) => {
      // The target is held still, or one that's joined to the other could be chased for ever.
      place = room.joints[target].position
      carry(edit room.edit_joints()[target], place)
      carry(edit room.edit_joints()[joint], place)
    }
  }
}

fn carry(edit joint: Joint, goal: Vector) {
  joint.velocity = ((goal - joint.position) * 30.0).limited_to(hand_speed)
}

fn jostles_in(room: Room) -> List<Vector> {
  var pushes = List.filled(room.balloons.size, Vector {})
  for i, balloon in room.balloons {
    for j in 0..i {
      push = balloon.jostled_by(room.balloons[j])
      pushes[i] += push
      pushes[j] -= push
    }
  }

  pushes
}

// Finds what the pointer is on. It goes by where things are drawn, and places are the picture's.
import ./outline
import ./picture { Pose, balloon_place, flipped, half_badge, place_of, radius_of }
import ./rules/room { Room }
import ./rules/tangle { Spot }
import ./rules/vector { Vector }

// An end or a knot counts as this much nearer than it is, since that's usually what's wanted.
const snap = 6.0

// A balloon drifts, so a pointer that's within this many of its radii has only narrowly missed it.
const near_miss_radii = 1.15

// The picture keeps its shape, so it may not fill the element that shows it.
pub fn place_in_picture(pixel: Vector, element_size: Vector, room_width: F64) -> Vector {
  size = Vector { x: room_width, y: picture.height }
  scale = min(element_size.x / size.x, element_size.y / size.y)
  (pixel - element_size / 2.0) / scale + size / 2.0
}

// Of the balloons that `is_wanted` accepts, this is the one in front of those that are painted at
// a place. If none is, it's the one in front of those that are narrowly missed.
pub fn balloon_at(room: Room, place: Vector, is_wanted: fn(Int) -> Bool) -> Int? {
  var missed: Int? = none
  for number, balloon in reverse room.balloons {
    if not is_wanted(number) { continue }
    if is_painted_at(room, number, place) { return number }
    distance = balloon_place(room, number).distance_to(place)
    if distance <= radius_of(balloon) * near_miss_radii and missed is none { missed = number }
  }

  missed
}

pub fn is_painted_at(room: Room, number: Int, place: Vector) -> Bool {
  Pose { middle, tilt, scale } = picture.pose_of(room, number)
  across = Vector { x: tilt.cos(), y: tilt.sin() }
  down = Vector { x: -across.y, y: across.x }
  offset = place - middle
  outline.covers(room.balloons[number], Vector {
    x: offset.dot(across) / scale.x,
    y: offset.dot(down) / scale.y,
  })
}

// The place in the room that's as far from a balloon, and in the same direction, as this one looks.
pub fn place_by_balloon(room: Room, number: Int, place: Vector) -> Vector {
  room.balloons[number].body.position + flipped(place) - flipped(balloon_place(room, number))
}

// Where badges overlap, this is the one that's drawn in front.
pub fn badge_at(room: Room, place: Vector) -> Int? {
  for number in reverse 0..room.badges.size {
    offset = place - picture.badge_place(room, number)
    if offset.x.abs() <= half_badge.x and offset.y.abs() <= half_badge.y { return number }
  }

  none
}

// The balloons that the pointer touches on a straight line between two places. A pick needs the
// outline, to choose among balloons that overlap. A swipe bats them all, and its line is only a
// guess at where the pointer went, so the circle that a balloon jostles by is near enough.
pub fn balloons_along(room: Room, from: Vector, to: Vector) -> List<Int> {
  var touched = List<Int>()
  for number, balloon in room.balloons {
    middle = balloon_place(room, number)
    share = ((middle - from).dot(to - from) / max(1.0, (to - from).dot(to - from))).clamp(0.0, 1.0)
    if middle.distance_to(from + (to - from) * share) <= balloon.radius() { touched.push(number) }
  }

  touched
}

// The nearest spot within reach, of those that `is_wanted` accepts. It's never a balloon's neck.
pub fn spot_near(room: Room, place: Vector, reach: F64, is_wanted: fn(Spot) -> Bool) -> Spot? {
  var best: Spot? = none, best_distance = reach
  for number, ribbon in room.tangle.ribbons {
    for along, joint in ribbon.joints {
      spot = Spot { ribbon: number, along }
      var distance = place_of(room.joints[joint]).distance_to(place)
      if distance > reach + snap or room.is_neck(spot) or not is_wanted(spot) { continue }
      if ribbon.ends_at(joint) or room.tangle.is_knot(joint) { distance -= snap }
      if distance < best_distance {
        best = spot
        best_distance = distance
      }
    }
  }

  best
}

// Where things are drawn. The picture is in the room's centimeters, but its y points down.
import ./rules/balloon { Balloon }
import ./rules/joint { Joint }
import ./rules/loads { link_length }
import ./rules/room { Room, ceiling }
import ./rules/tangle { Ribbon }
import ./rules/vector { Vector }

const ceiling_line = 10.0
pub const floor_line: F64 = ceiling_line + ceiling
pub const height = 450.0

// Turns a place in the room into one in the picture, or back again.
pub fn flipped(place: Vector) -> Vector { Vector { x: place.x, y: floor_line - place.y } }

// From 1 for a joint on the floor to 0 for one that's well above it.
pub fn groundedness(joint: Joint) -> F64 { max(0.0, 1.0 - joint.position.y / 30.0) }

pub fn place_of(joint: Joint) -> Vector {
  flipped(joint.position) + Vector { y: joint.depth * groundedness(joint) }
}

// A scrap has no size in the rules, but it has to be seen and picked.
const scrap_radius = 13.0

pub fn radius_of(balloon: Balloon) -> F64 {
  if balloon.is_burst() { scrap_radius } else { balloon.radius() }
}

// A scrap dangles from its neck, and is drawn this much shorter as it comes to lie on the floor.
fn scrap_flatness(neck: Joint) -> F64 { 1.0 - 0.35 * groundedness(neck) }

// The middle of a balloon. It comes forward or back with its neck, so that it stays on its ribbon.
pub fn balloon_place(room: Room, number: Int) -> Vector {
  neck = room.joints[room.neck_of(number)]
  if room.balloons[number].is_burst() {
    return place_of(neck) + Vector { y: scrap_radius * scrap_flatness(neck) }
  }

  flipped(room.balloons[number].body.position) + place_of(neck) - flipped(neck.position)
}

// How a balloon's outline is drawn: it's scaled, turned clockwise by `tilt` radians, and moved.
pub data Pose { middle: Vector, tilt: F64, scale: Vector }

pub fn pose_of(room: Room, number: Int) -> Pose {
  (balloon, neck) = (room.balloons[number], room.joints[room.neck_of(number)])
  (middle, scale) = (balloon_place(room, number), radius_of(balloon) / 100.0)
  if balloon.is_burst() {
    return Pose { middle, tilt: 0.0, scale: Vector { x: scale, y: scale * scrap_flatness(neck) } }
  }

  stem = balloon.body.position - neck.position
  Pose { middle, tilt: stem.x.atan2(stem.y), scale: Vector { x: scale, y: scale } }
}

// From the middle of a badge to a corner of its face.
pub const half_badge = Vector { x: 19.0, y: 10.0 }

// The middle of a badge. Those on one end hang in a column, or lie in a row on the floor.
pub fn badge_place(room: Room, number: Int) -> Vector {
  badge = room.badges[number]
  joint = room.joints[badge.joint]
  earlier = F64(room.badges[..number].count(other => other.joint == badge.joint))
  later = F64(room.badges[number + 1..].count(other => other.joint == badge.joint))
  (lying, hanging) = (groundedness(joint), 1.0 - groundedness(joint))
  spacing = Vector { x: 36.0 * lying, y: 22.0 * hanging }
  first = place_of(joint) + Vector { y: 9.0 * lying + 16.0 * hanging }

  // A line of them that would run out of the picture is moved back into it.
  last = badge_in_sight(room, first + spacing * (earlier + later))
  start = badge_in_sight(room, last - spacing * (earlier + later))
  badge_in_sight(room, start + spacing * earlier)
}

// The nearest place at which all of a badge shows.
fn badge_in_sight(room: Room, middle: Vector) -> Vector {
  Vector {
    x: middle.x.clamp(half_badge.x, room.width - half_badge.x),
    y: middle.y.clamp(half_badge.y, height - half_badge.y),
  }
}

pub fn coordinates(place: Vector) -> Text { "{place.x.round_to(1)} {place.y.round_to(1)}" }

// The outline of a ribbon. Its two edges cross at each link, which makes it look twisted.
pub fn ribbon_outline(room: Room, ribbon: Ribbon) -> Text {
  joints = ribbon.joints.map(number => room.joints[number])
  var places = edge_of(joints, -2.2)
  places.extend(edge_of(joints, 2.2).reversed())

  var path = "M{coordinates(places[0])}"
  for i in 1..places.size - 1 {
    path.add("Q{coordinates(places[i])} {coordinates((places[i] + places[i + 1]) / 2.0)}")
  }

  path + "L{coordinates(places[0])}"
}

// An edge swings from side to side, and less so where the ribbon is pulled harder.
fn edge_of(joints: [Joint], offset: F64) -> List<Vector> {
  List.filled_by(joints.size, along => {
    joint = joints[along]
    if along == 0 or along == joints.size - 1 { return place_of(joint) }
    stretch = max(0.0, joints[along - 1].position.distance_to(joint.position) - link_length)
    swing = 3.2 / (1.0 + stretch * 30.0) + offset
    heading = place_of(joints[along + 1]) - place_of(joints[along - 1])
    sideways = Vector { x: -heading.y, y: heading.x }.with_length(swing)
    if along % 2 == 0 { place_of(joint) + sideways } else { place_of(joint) - sideways }
  })
}

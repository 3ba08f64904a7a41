// Why a knot that's on its way draws nearer, which is shown for one axis at a time.
part of motion

spec fn moved(joint: Joint, room_size: Vector) -> Joint {
  var after = joint
  after.move(room_size)
  after
}

proof fn carrying_narrows_the_gap(place: Vector, goal: Vector, room_size: Vector) {
  require is_inside(place, room_size), is_inside(goal, room_size)
  claim is_narrower(goal - carried(place, goal, room_size), goal - place)
  claim carried(goal, goal, room_size) == goal

  carrying_goes_straight(place, goal, room_size)
  share = share_of_speed((goal - place) * 30.0)
  an_axis_narrows(place.x, goal.x, room_size.x, share)
  an_axis_narrows(place.y, goal.y, room_size.y, share)
  an_axis_narrows(goal.x, goal.x, room_size.x, share_of_speed((goal - goal) * 30.0))
  an_axis_narrows(goal.y, goal.y, room_size.y, share_of_speed((goal - goal) * 30.0))
}

// The part of a velocity that's left under the hand's limit.
spec fn share_of_speed(velocity: Vector) -> F64 {
  opaque

  claim if velocity.x.abs() <= 48001.0 and velocity.y.abs() <= 12001.0 { 0.01 <= result <= 1.001 }
  claim identical(velocity.limited_to(hand_speed), velocity * result)

  if velocity.length() == 0.0 {
    1.0
  } else {
    min(velocity.length(), hand_speed) / velocity.length()
  }
}

spec fn along_axis(from: F64, to: F64, wall: F64, share: F64) -> F64 {
  next = from + (to - from) * 30.0 * share * step
  if 0.0 <= next <= wall - 0.0 { next } else { next.clamp(0.0, wall - 0.0) }
}

proof fn carrying_goes_straight(place: Vector, goal: Vector, room_size: Vector) {
  require is_inside(place, room_size), is_inside(goal, room_size)

  spec share = share_of_speed((goal - place) * 30.0)
  claim 0.01 <= share <= 1.001
  claim identical(
    carried(place, goal, room_size).x,
    along_axis(place.x, goal.x, room_size.x, share),
  )
  claim identical(
    carried(place, goal, room_size).y,
    along_axis(place.y, goal.y, room_size.y, share),
  )
}

proof fn an_axis_narrows(from: F64, to: F64, wall: F64, share: F64) {
  require 0.0 <= from <= wall <= 1600.0, 0.0 <= to <= wall, 0.01 <= share <= 1.001
  claim (to - along_axis(from, to, wall, share)).abs() <= (to - from).abs() * 0.9995 + 1e-9
  claim if from == to { along_axis(from, to, wall, share) == to }

  next = from + (to - from) * 30.0 * share * step
  prove (to - next).abs() <= (to - from).abs() * 0.9994 + 1e-10
}

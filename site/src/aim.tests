import ./rules/helpers { room_with }
import ./rules/play

test "a pixel is found in the picture, whichever way the element is too large" {
  corner = Vector { x: 900.0, y: 450.0 }
  expect place_in_picture(corner * 2.0, corner * 2.0, 900.0) == corner
  expect place_in_picture(Vector { x: 50.0 }, Vector { x: 1000.0, y: 450.0 }, 900.0) == Vector {}
  expect place_in_picture(Vector { y: 25.0 }, Vector { x: 900.0, y: 500.0 }, 900.0) == Vector {}
}

// The ribbon hangs straight down at x = 300, from a neck at 250 cm.
fn along_at(x: F64, height: F64) -> Int? {
  spot_near(room_with([(2.5, 30)]), flipped(Vector { x, y: height }), 14.0, _ => true)?.along
}

expect along_at(304.0, 152.0) == 10
expect along_at(320.0, 152.0) is none
expect along_at(300.0, 250.0) == 1

test "a swipe touches the balloons on its line, even if neither of its ends does" {
  room = room_with([(1.5, 30), (2.5, 30), (1.5, 30)])
  level = flipped(room.balloons[0].body.position).y
  expect balloons_along(room, Vector { x: 200.0, y: level }, Vector { x: 600.0, y: level })
    == [0, 2]
  expect balloons_along(room, Vector { x: 200.0, y: level }, Vector { x: 420.0, y: level }) == [0]
}

// The first ribbon's joints are 10 cm apart, so each place here is 2 cm nearer to the wrong one.
test "an end or a knot is picked before a plain joint that's a little nearer" {
  var room = room_with([(2.5, 30), (3.0, 10)])
  end = place_of(room.joint_at(room.tail_of(1)))
  expect spot_near(room, end - Vector { y: 6.0 }, 14.0, _ => true) == room.tail_of(1)

  knot = Spot { ribbon: 0, along: 10 }
  above = place_of(room.joint_at(knot)) - Vector { y: 6.0 }
  expect spot_near(room, above, 14.0, _ => true)?.along == 9
  (moved, kept) = (room.tangle.joint_at(Spot { ribbon: 1, along: 5 }), room.tangle.joint_at(knot))
  room.knot(moved, kept)
  expect spot_near(room, above, 14.0, _ => true) == knot
}

test "of two balloons that overlap, the one that's drawn last is picked" {
  var room = room_with([(1.5, 30), (1.5, 30)])
  middle = room.balloons[0].body.position
  room.edit_balloons()[1].body.position = middle + Vector { x: 20.0 }
  expect balloon_at(room, flipped(middle), _ => true) == 1
  expect balloon_at(room, flipped(middle - Vector { x: 15.0 }), _ => true) == 0
  expect balloon_at(room, flipped(middle - Vector { x: 30.0 }), _ => true) is none
}

// A badge is drawn 38 cm by 20.
test "a badge is picked anywhere on its face, and nowhere else" {
  var room = room_with([(3.0, 10)])
  tail = room.tail_of(0)
  expect play.hang_badge(edit room, tail, "Mo", :paper)
  (middle, side) = (picture.badge_place(room, 0), each(-1.0, 1.0))
  expect badge_at(room, middle + Vector { x: 18.0, y: 9.0 } * side) == 0
  expect badge_at(room, middle + Vector { x: 20.0 } * side) is none
  expect badge_at(room, middle + Vector { y: 11.0 } * side) is none
}

import ./rules/helpers { room_with }

test "a pixel is found in the picture, whichever way the element is too large" {
  corner = Vector { x: 900.0, y: 450.0 }
  expect place_in_picture(corner * 2.0, corner * 2.0, 900.0) == corner
  expect place_in_picture(Vector { x: 50.0 }, Vector { x: 1000.0, y: 450.0 }, 900.0) == Vector {}
  expect place_in_picture(Vector { y: 25.0 }, Vector { x: 900.0, y: 500.0 }, 900.0) == Vector {}
}

// The ribbon hangs straight down at x = 300, from a neck at 250 cm.
fn along_at(x: F64, height: F64) -> Int? {
  spot_near(room_with([(2.5, 30)]), flipped(Vector { x, y: height }), 14.0, _ => true)?.along
}

expect along_at(304.0, 152.0) == 10
expect along_at(320.0, 152.0) is none
expect along_at(300.0, 250.0) == 1

test "a swipe touches the balloons on its line, even if neither of its ends does" {
  room = room_with([(1.5, 30), (2.5, 30), (1.5, 30)])
  level = flipped(room.balloons[0].body.position).y
  expect balloons_along(room, Vector { x: 200.0, y: level }, Vector { x: 600.0, y: level })
    == [0, 2]
  expect balloons_along(room, Vector { x: 200.0, y: level }, Vector { x: 420.0, y: level }) == [0]
}

import ./badge { Stock }
import ./helpers { room_with, tie_tails }
import ./play

// Ties every ribbon's tail to the first one's, hangs a badge there, and returns that joint.
fn load_up(edit room: Room, stock: Stock) -> Int {
  for ribbon in 1..room.balloons.size { tie_tails(edit room, ribbon, 0) }
  expect play.hang_badge(edit room, room.tail_of(0), "Mo", stock)
  room.badges[0].joint
}

fn can_fly_brass(balloons: [(F64, Int)]) -> Bool {
  var room = room_with(balloons)
  joint = load_up(edit room, :brass)
  can_keep_up(room, joint, 20.0)
}

test "a milligram decides it, and a spent balloon is part of the load" {
  expect can_fly_brass([(3.0, 10), (3.001, 10)]) and not can_fly_brass([(3.0, 10), (2.999, 10)])
  expect can_fly_brass([(3.0, 5), (2.61, 5), (-0.5, 1)])
  expect not can_fly_brass([(3.0, 5), (2.59, 5), (-0.5, 1)])
}

// The third balloon's ribbon trails on the floor, and only the two links under the badge weigh.
test "what stays on the floor isn't part of the load" {
  lift = each(0.4, -1.0)
  expect can_fly_brass([(3.0, 5), (2.21, 5), (lift, 30)])
  expect not can_fly_brass([(3.0, 5), (2.19, 5), (lift, 30)])
}

// With the badge 20 cm up, 31 links put the top of this balloon at 410 cm.
test "a balloon is no help if the ceiling stops it before its ribbon is taut" {
  expect can_fly_brass([(3.0, 5), (1.9, 5), (6.0, 29)])
  expect not can_fly_brass([(3.0, 5), (1.9, 5), (6.0, 31)])
}

test "a balloon of another bunch is no help" {
  var room = room_with([(3.3, 3), (3.3, 3)])
  expect play.hang_badge(edit room, room.tail_of(0), "Mo", :brass)
  expect not can_keep_up(room, room.badges[0].joint, 20.0)
}

// The pair has 0.8 g to spare, which is 80 cm of the third ribbon.
test "a load with a tail can be kept up as far as the spare lift allows" {
  var room = room_with([(1.5, 5), (1.5, 5), (-1.0, 30)])
  joint = load_up(edit room, :card)
  expect can_keep_up(room, joint, 79.0) and not can_keep_up(room, joint, 81.0)
}

import ./aim
import ./rules/badge { Badge }
import ./rules/helpers { let_pass, room_with }
import ./rules/play

// A badge is 38 cm by 20.
fn is_in_sight(room: Room, badge: Int) -> Bool {
  middle = badge_place(room, badge)
  18.9 < middle.x < room.width - 18.9 and 9.9 < middle.y < height - 9.9
}

test "three badges that are dragged to the right wall stay in sight" {
  var room = room_with([(1.5, 30)])
  tail = room.tail_of(0)
  for name in ["Mo", "Tom", "Yuki"] { expect play.hang_badge(edit room, tail, name, :card) }
  expect play.take_hold(edit room, tail)
  play.lead(edit room, Vector { x: room.width - 25.0 })
  let_pass(edit room, 2)
  expect [0, 1, 2].map(badge => is_in_sight(room, badge)) == [true, true, true]
}

// A knot keeps the badges of all its ends, so it can have many more than three. Seven make a row
// as wide as the narrowest room.
test "wherever an end is, its badges are all in sight, and up to seven can each be picked" (
  count: u8,
  across: u8,
  up: u8,
) {
  var room = room_with([(1.5, 30)])
  room.resize(300.0)
  joint = room.tangle.joint_at(room.tail_of(0))
  room.edit_joints()[joint].position = Vector {
    x: F64(across) / 255.0 * 300.0,
    y: (F64(up) / 255.0).powi(3) * ceiling,
  }

  for _ in 0..count % 40 { room.hang(Badge { name: "Mo", stock: :paper, joint }) }
  for badge in 0..room.badges.size {
    expect is_in_sight(room, badge)
    if room.badges.size <= 7 { expect aim.badge_at(room, badge_place(room, badge)) == badge }
  }
}

import ./rules/helpers { let_pass, room_with }
import ./rules/play

// A badge is 38 cm by 20.
fn is_in_sight(room: Room, badge: Int) -> Bool {
  middle = badge_place(room, badge)
  18.9 < middle.x < room.width - 18.9 and 9.9 < middle.y < height - 9.9
}

test "three badges that are dragged to the right wall stay in sight" {
  var room = room_with([(1.5, 30)])
  tail = room.tail_of(0)
  for name in ["Mo", "Tom", "Yuki"] { expect play.hang_badge(edit room, tail, name, :card) }
  expect play.take_hold(edit room, tail)
  play.lead(edit room, Vector { x: room.width - 25.0 })
  let_pass(edit room, 2)
  expect [0, 1, 2].map(badge => is_in_sight(room, badge)) == [true, true, true]
}

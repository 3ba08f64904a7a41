import ./aftermath

// How far along the room each joint of a ribbon is, and then each balloon.
fn places_across(room: Room) -> List<F64> {
  room.tangle.ribbons.flat_map(ribbon => ribbon.joints.map(joint => room.joints[joint].position.x))
    + room.balloons.map(balloon => balloon.body.position.x)
}

const midnight = aftermath.room_of_width(900.0)

test "a run of windows crowds the room no more than its narrowest, and stretches nothing" (
  sizes: List<u8>,
) {
  var room = copy midnight, narrowest = room.width
  for size in sizes {
    before = places_across(room)
    room.resize(300.0 + F64(size) * 5.0)
    narrowest = min(narrowest, room.width)
    after = places_across(room)
    expect after.all(x => -1e-6 <= x <= room.width + 1e-6)
    for i in 1..after.size {
      expect (after[i] - after[i - 1]).abs() <= (before[i] - before[i - 1]).abs() + 1e-6
    }
  }

  var direct = copy midnight
  direct.resize(narrowest)
  direct.resize(room.width)
  expected = places_across(direct)
  for i, x in places_across(room) { expect x.is_near(expected[i], 1e-6) }
}

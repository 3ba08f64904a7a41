import ./picture { flipped }
import ./rules/helpers { burst, room_with }

// What each tool picks at a place in the picture, in the order of the toolbox.
fn picks_at(room: Room, place: Vector) -> List<Pick> {
  Tool.all.map(tool => pick_at(room, tool, place, 13.0))
}

// Both ribbons hang straight down. The second balloon is then moved in front of the first's badge.
test "a balloon comes before a badge, and a badge before a ribbon" {
  var room = room_with([(3.0, 10), (3.0, 20)])
  (end, other_end) = (room.tail_of(0), room.tail_of(1))
  behind = Spot { ribbon: 1, along: 12 }
  place = picture.place_of(room.joint_at(end)) + Vector { x: 15.0, y: 24.0 }
  expect picks_at(room, place).all(pick => pick == :nothing)

  joint = room.tangle.joint_at(behind)
  room.edit_joints()[joint].position = flipped(place)
  expect picks_at(room, place)
    == [:ribbon(behind), :ribbon(behind), :ribbon(behind), :ribbon(other_end), :ribbon(behind)]

  expect play.hang_badge(edit room, end, "Mo", :paper)
  expect picks_at(room, place)
    == [:ribbon(end), :ribbon(end), :badge(0, end), :ribbon(end), :ribbon(end)]

  room.edit_balloons()[1].body.position = flipped(place)
  top = Spot { ribbon: 1, along: 1 }
  expect picks_at(room, place)
    == [:balloon(1), :ribbon(other_end), :balloon(1), :ribbon(other_end), :ribbon(top)]
}

// The scrap's middle is 13 cm below its neck, and nothing is painted 14 cm to the right of that.
test "a scrap shields another ribbon only where it's painted, and a led ribbon picks neither" {
  var room = room_with([(3.8, 10), (3.0, 20)])
  burst(edit room, 0)
  middle = picture.balloon_place(room, 0)
  (beside, other) = (middle + Vector { x: 14.0 }, Spot { ribbon: 1, along: 12 })
  joint = room.tangle.joint_at(other)
  room.edit_joints()[joint].position = flipped(middle + Vector { x: 2.0 })
  tool = each(Tool.bat, :snip)
  expect pick_at(room, tool, middle, 13.0) == :ribbon(Spot { ribbon: 0, along: 1 })
  expect pick_at(room, tool, beside, 13.0) == :ribbon(other)
  expect pick_at(room, tool, beside, 5.0) == :balloon(0)

  expect play.take_hold(edit room, other)
  expect pick_at(room, :bat, middle, 13.0) == :balloon(0)
}

import ./balloon { helium_for }
import ./helpers { let_pass, room_with, tie_tails }

expect [1.26, -0.04, -0.5, 12.0].map(grams_text) == ["1.3 g", "0.0 g", "−0.5 g", "12.0 g"]

test "links are counted as aloft only while they hang" {
  var room = room_with([(1.7, 30), (3.0, 12), (-0.8, 9)])
  let_pass(edit room, 10)
  expect [0, 1, 2].map(ribbon => links_aloft(room, ribbon)) == [17, 12, 0]
  expect [0, 1, 2].map(number => posture_of(room, number)) == [:hovering, :at_ceiling, :spent]
}

test "a spent balloon is carried while it hangs from another, and not while it falls" {
  var room = room_with([(2.6, 5), (1.4, 10), (1.5, 20)])
  tie_tails(edit room, 0, 1)
  for number in [1, 2] { room.edit_balloons()[number].helium = helium_for(-0.5) }
  let_pass(edit room, 1)
  expect height_of(room, 2) > 50.0 and posture_of(room, 2) == :spent
  let_pass(edit room, 20)
  expect posture_of(room, 1) == :carried and balloons_with(room, 1) == [0, 1]
}

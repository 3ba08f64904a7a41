import ./balloon { helium_for }
import ./helpers { burst, let_pass, lilac, midnight, room_with, sky, tie_tails }
import ./motion
import ./play
import ./vector { Vector }

expect [1.26, -0.04, -0.5, 12.0].map(grams_text)
  == ["1.3\u{a0}g", "0.0\u{a0}g", "−0.5\u{a0}g", "12.0\u{a0}g"]

test "links are counted as aloft only while they hang" {
  var room = room_with([(1.7, 30), (3.0, 12), (-0.8, 9)])
  let_pass(edit room, 10)
  expect [0, 1, 2].map(ribbon => links_aloft(room, ribbon)) == [17, 12, 0]
  expect [0, 1, 2].map(number => posture_of(room, number)) == [:hovering, :at_ceiling, :spent]
}

test "a spent balloon is carried while it hangs from another, and not while it falls" {
  var room = room_with([(2.6, 5), (1.4, 10), (1.5, 20)])
  tie_tails(edit room, 0, 1)
  for number in [1, 2] { room.edit_balloons()[number].helium = helium_for(-0.5) }
  expect play.take_hold(edit room, room.tail_of(2))
  let_pass(edit room, 1)
  expect height_of(room, 2) > 50.0 and posture_of(room, 2) == :spent
  let_pass(edit room, 20)
  expect posture_of(room, 1) == :carried and balloons_with(room, 1) == [0, 1]
}

test "a balloon is against the ceiling only within 3 cm of it" {
  var room = room_with([(1.5, 40)])
  touching = 400.0 - room.balloons[0].radius()
  room.edit_balloons()[0].body.position.y = touching - 2.0
  expect posture_of(room, 0) == :at_ceiling
  room.edit_balloons()[0].body.position.y = touching - 4.0
  expect posture_of(room, 0) == :hovering
}

test "a spent balloon that's tugged at on the floor isn't being carried" {
  var room = room_with([(-0.8, 9)])
  let_pass(edit room, 5)
  expect play.take_hold(edit room, room.tail_of(0))
  room.edit_balloons()[0].carrying = -0.3
  expect posture_of(room, 0) == :spent
}

test "a spent balloon that's batted down, with its ribbon streaming above it, isn't being carried" {
  var room = room_with([(2.5, 20)])
  room.edit_balloons()[0].helium = helium_for(-1.0)
  play.bat(edit room, 0, Vector { y: -560.0 })
  motion.advance(edit room, 0.4)
  expect height_of(room, 0) > 50.0 and posture_of(room, 0) == :spent
}

test "a spent balloon on its own is carried only by hand, however it's batted" (
  bats: List<(i8, i8)>,
) {
  var room = room_with([(2.5, 12)])
  room.edit_balloons()[0].helium = helium_for(-1.0)
  for (x, y) in bats {
    play.bat(edit room, 0, Vector { x: F64(x), y: F64(y) } * 6.0)
    motion.advance(edit room, 0.3)
    expect posture_of(room, 0) != :carried
  }

  expect play.take_hold(edit room, room.tail_of(0))
  play.lead(edit room, Vector { x: 400.0, y: 300.0 })
  let_pass(edit room, 5)
  expect posture_of(room, 0) == :carried
}

// Lilac's 0.4 g lasts 53 minutes and a third, Silver's 194.4, Magenta's 216.7 and Pearl's 372.
test "a balloon flies until its lift has leaked away, to the nearest minute" {
  var room = midnight()
  expect [5, 3, 10, 1].map(number => flight_text(room, number) else "") == [
    "Flies until 12:53 a.m.",
    "Flies until 3:14 a.m.",
    "Flies until 3:37 a.m.",
    "Flies past six.",
  ]

  room.clock.doze()
  let_pass(edit room, 5)
  expect flight_text(room, lilac) is none and flight_text(room, 3) == "Flies until 3:14 a.m."
}

// Sky's 2.5 g lasts exactly 312.5 minutes.
test "the time that a balloon flies until holds still from frame to frame" {
  var room = midnight()
  for _ in 0..300 {
    motion.advance(edit room, 1.0 / 60.0)
    expect flight_text(room, sky) == "Flies until 5:13 a.m."
  }
}

test "the tally tells balloons that have lift from spent ones, and those from scraps" {
  var room = room_with([(0.01, 5), (0.0, 5), (-1.3, 5), (3.8, 5), (3.8, 5)])
  for number in [3, 4] { burst(edit room, number) }
  expect tally_text(room) == "1 of 5 still has lift, 2 burst, and 4.0\u{a0}g is left in the tank."
}

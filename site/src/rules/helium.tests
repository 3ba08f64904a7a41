import ./helpers { burst, lemon, let_pass, lilac, midnight, neck_height, room_with, sky, tie_tails }
import ./kept
import ./motion
import ./play
import ./readings { links_aloft }
import ./tangle { Spot }

fn doze(edit room: Room, hours: Int) {
  for _ in 0..hours {
    room.clock.doze()
    while room.clock.is_dozing() { motion.advance(edit room, 0.1) }
  }
}

fn puffs(edit room: Room, ribbon: Int, setting: Setting, count: Int) -> List<Puff> {
  List.filled_by(count, _ => puff(edit room, ribbon, setting))
}

test "a balloon settles half a meter higher for each fill, and lower for each letting out" {
  var room = room_with([(1.6, 30)])
  expect room.tank_grams() == 1.0 and puff(edit room, 0, :fill) == :filled
  let_pass(edit room, 30)
  expect room.tank_grams() == 0.5 and neck_height(room, 0).is_near(210.0, 3.0)
  expect puffs(edit room, 0, :let_out, 2) == [:let_out(5), :let_out(0)]
  let_pass(edit room, 30)
  expect room.tank_grams() == 1.0 and neck_height(room, 0).is_near(110.0, 3.0)
}

test "a fill bursts a balloon only if it takes its lift above 4.0 g" {
  var room = room_with([(3.5, 10), (3.501, 10)])
  expect room.balloons.map(balloon => balloon.is_tight()) == [false, true]
  expect puff(edit room, 0, :fill) == :filled and puff(edit room, 1, :fill) == :burst
  expect room.balloons.map(balloon => balloon.lift()) == [4.0, -3.0] and room.tank_grams() == 1.0
}

test "a fill revives a balloon only if it takes its lift from zero or less to above zero" {
  (lift, expected) = each((-0.5, Puff.filled), (-0.49, :revived), (0.0, :revived), (0.01, :filled))
  var room = room_with([(lift, 10)])
  expect puff(edit room, 0, :fill) == expected
}

test "letting out stops where a balloon goes limp, and gives back only the tenths that it lost" {
  (lift, tenths) = each((-0.79, 0), (-0.65, 1), (-0.51, 2), (-0.301, 4))
  var room = room_with([(lift, 10), (1.0, 10)])
  _ = puffs(edit room, 1, :fill, 4)
  expect puffs(edit room, 0, :let_out, 3) == [:let_out(5), :let_out(tenths), :refused(:limp)]
  expect room.balloons[0].lift().is_near(-1.3, 1e-9) and room.tank_tenths == 5 + tenths
}

test "parts of a puff fill nothing until they add up to a whole one" {
  var room = room_with([(-0.95, 10), (-1.05, 10), (0.5, 10)])
  _ = puffs(edit room, 2, :fill, 6)
  expect puff(edit room, 0, :let_out) == :let_out(3)
  expect puff(edit room, 2, :fill) == :refused(:low_tank) and room.tank_grams() == 0.3
  expect puff(edit room, 1, :let_out) == :let_out(2) and puff(edit room, 2, :fill) == :filled
  expect room.balloons[2].lift() == 4.0 and room.tank_grams() == 0.0
}

test "the tank takes what it has space for, and the balloon loses its whole puff" {
  var room = room_with([(-0.95, 10), (2.0, 10)])
  expect puff(edit room, 1, :fill) == :filled and puff(edit room, 0, :let_out) == :let_out(3)
  expect puffs(edit room, 1, :let_out, 2) == [:let_out(2), :let_out(0)]
  expect room.balloons[1].lift() == 1.5 and room.tank_grams() == 2.0
}

test "a puff that has been back in the tank fills a balloon just as one that never left it" {
  var room = midnight(has_vents: false)
  doze(edit room, 1)
  var other = copy room
  for _ in 0..30 {
    expect puff(edit other, sky, :fill) == :filled
      and puff(edit other, sky, :let_out) == :let_out(5)
  }

  for ribbon in [lilac, lemon] {
    expect puffs(edit other, ribbon, :fill, 4) == puffs(edit room, ribbon, :fill, 4)
    expect other.balloons[ribbon] == room.balloons[ribbon] and other.tank_tenths == room.tank_tenths
  }
}

test "a balloon that was limp leaks at its own rate once it's filled" {
  var room = midnight(has_vents: false)
  doze(edit room, 4)
  expect puffs(edit room, lilac, :fill, 3) == [:filled, :filled, :revived]
  doze(edit room, 1)
  expect room.balloons[lilac].lift().is_near(0.2 - 0.45, 0.01)
}

test "a refused puff says why, and changes nothing" {
  var room = room_with([(1.0, 10), (3.8, 10)])
  expect play.snip(edit room, Spot { ribbon: 0, along: 5 }) is :cut(_, _)
  burst(edit room, 1)
  setting = each(Setting.fill, :let_out)
  (ribbon, why) = each((2, Refusal.offcut), (1, :scrap), (0, :morning), (0, :empty_tank))
  if why == :morning { doze(edit room, 6) }
  if why == :empty_tank { _ = puffs(edit room, 0, :fill, 3) }
  before = kept.text_of(room)
  outcome = puff(edit room, ribbon, setting)
  if why == :empty_tank and setting == :let_out {
    expect outcome == :let_out(5)
  } else {
    expect outcome == :refused(why) and kept.text_of(room) == before
  }
}

test "a scrap falls to the floor with all its links, and stays a scrap through the night" {
  var room = midnight(has_vents: false)
  expect puffs(edit room, lemon, :fill, 2) == [:filled, :burst]
  let_pass(edit room, 5)
  expect links_aloft(room, lemon) == 0 and room.tangle.ribbons[lemon].links() == 18
  doze(edit room, 1)
  back = kept.room_in(kept.text_of(room)) else panic("it didn't come back")
  expect back.balloons[lemon].lift() == -3.0 and back.tank_grams() == 11.0
}

test "a scrap burdens its bunch with 3 g while it hangs, and less once it's on the floor" {
  var room = midnight(has_vents: false)
  for ribbon in [sky, lemon] {
    expect play.snip(edit room, Spot { ribbon, along: 3 }) is :cut(3, _)
  }

  let_pass(edit room, 5)
  tie_tails(edit room, sky, lemon)
  expect puffs(edit room, sky, :fill, 3) == [:filled, :filled, :filled]
  expect puffs(edit room, lemon, :fill, 2) == [:filled, :burst]
  let_pass(edit room, 20)
  expect readings.posture_of(room, sky) == :at_ceiling
  expect room.balloons[sky].carrying.is_near(3.6, 0.02)
  expect (neck_height(room, sky) - neck_height(room, lemon)).is_near(60.0, 2.0)

  _ = puffs(edit room, sky, :let_out, 2)
  let_pass(edit room, 20)
  expect neck_height(room, lemon) < 1.0 and neck_height(room, sky).is_near(60.0, 2.0)
}

// Pearl's 1.2 m of ribbon reaches the floor, where the rest of it leads slackly to the scrap.
test "a scrap on the floor weighs nothing on a balloon that it's tied to" {
  var room = room_with([(1.2, 25), (3.8, 10)])
  burst(edit room, 1)
  let_pass(edit room, 5)
  tie_tails(edit room, 1, 0)
  let_pass(edit room, 30)
  expect neck_height(room, 0).is_near(120.0, 3.0) and room.balloons[0].carrying.is_near(1.2, 0.01)
}

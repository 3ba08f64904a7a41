import random
import ./helpers { let_pass, room_before_the_tank, tie_tails }
import ./loads
import ./motion
import ./play
import ./tangle { Spot }

// Its first ribbon is Pearl's, and its badges are Ines's, on a knot, and Otto's, on a plain end.
const midnight = aftermath.room_of_width(400.0)

fn comes_back(kept: KeptRoom) -> Bool { room_in(json.encode(kept)) is not none }

test "a text that isn't a whole room is refused" {
  whole = text_of(midnight)
  expect room_in(whole) is not none
  deep = "[".repeat(100_000)
  for text in ["", "null", "\{}", "[]", deep, whole.first_bytes(whole.size / 2), whole + "x"] {
    expect room_in(text) is none
  }
}

test "ribbons, knots and badges that the rules don't allow are refused" {
  var kept = packed(midnight)
  (neck, otto) = (kept.ribbons[0].joints[0], copy kept.badges[1])
  knot = kept.badges[0].joint
  expect comes_back(kept)
  match each(0..20) {
    0 => kept.ribbons[0].joints[3] = kept.joints.size
    1 => kept.ribbons[0].joints[3] = -1
    2 => kept.ribbons[0].joints[3] = kept.ribbons[0].joints[5]
    3 => kept.ribbons[4].joints[3] = neck
    4 => _ = kept.ribbons[0].joints.pop()
    5 => kept.ribbons[4].joints.push(kept.ribbons[0].joints.remove(5))
    6 => kept.ribbons[0].origin = 8
    7 => kept.ribbons.swap(0, 4)
    8 => kept.ribbons.push(KeptRibbon { joints: [5], origin: 0 })
    9 => kept.joints.push(kept.joints[0])
    10 => kept.badges[1].joint = neck
    11 => kept.badges[1].joint = neck + 1
    12 => kept.badges[1].joint = 9999
    13 => kept.badges[1].name = ""
    14 => kept.badges[1].name = "Christabellas"
    15 => kept.badges.extend([otto, otto, otto])
    16 => kept.tying = (neck, knot)
    17 => kept.tying = (neck + 1, neck + 2)
    18 => kept.tying = (neck + 1, -1)

    // Gold's ribbon runs through the knot first, so Blush's own number for it is unused.
    else => kept.tying = (neck + 1, kept.ribbons[4].joints[0] - 1)
  }

  expect not comes_back(kept)
}

test "balloons and clocks that no night has are refused" {
  var kept = packed(midnight)
  match each(0..7) {
    0 => kept.balloons.clear()
    1 => kept.balloons[4].look = :sage
    2 => kept.balloons.push(kept.balloons[0])
    3 => kept.balloons[0].helium += 0.1
    4 => kept.balloons[0].helium = 1.6
    5 => kept.minutes = 361.0
    else => kept.wakes_at = kept.minutes + 61.0
  }

  expect not comes_back(kept)
}

test "a kept tank may hold anything from nothing to a gram for each balloon" {
  var kept = packed(midnight)
  puffs = each(Int.min_value(), -1, 0, 1, 16, 17, Int.max_value())
  kept.puffs_left = puffs

  // This makes space for an overfull tank in the night's total.
  kept.balloons[0].helium = limp_helium
  back = room_in(json.encode(kept))
  expect back?.tank_grams() == if 0 <= puffs <= 16 { some(F64(puffs) * 0.5) } else { none }
}

test "a kept tank may hold part of a puff, and one from before it could has just its whole puffs" {
  (puffs, odd, grams): (Int, Int?, F64?) = each(
    (0, some(3), some(0.3)),
    (15, some(4), some(7.9)),
    (15, none, some(7.5)),
    (16, some(1), none),
    (0, some(-1), none),
    (1, some(Int.max_value()), none),
  )

  var kept = KeptRoom { ..packed(midnight), puffs_left: puffs, odd_tenths: odd }
  kept.balloons[0].helium = limp_helium
  back = room_in(json.encode(kept))
  expect back?.tank_grams() == grams
  if back is some(room) { expect room_in(text_of(room))?.tank_grams() == grams }
}

test "a kept balloon may lift up to 4.0 g" {
  var kept = packed(midnight)
  kept.puffs_left = 0
  lift = each(3.9, 4.0, 4.001, 5.0)
  kept.balloons[4].helium = 3.0 + lift
  expect comes_back(kept) == (lift <= 4.0)
}

// These eight balloons leaked 0.015 g in the night's first second.
test "kept balloons may have gained what the tank has lost, and no more" {
  var kept = packed(midnight)
  kept.puffs_left = 14
  kept.balloons[1].helium += 0.5
  kept.balloons[4].helium += 0.51
  expect comes_back(kept)
  kept.balloons[4].helium += 0.01
  expect not comes_back(kept)
}

test "a room that was kept before there was a tank gets a full one" {
  room = room_in(room_before_the_tank) else panic("it didn't come back")
  expect room.tank_grams() == 12.0 and room.tangle.ribbons.size == 13
  expect room.clock.reading() == "2:00 a.m."
}

test "an older room opens, but forgets its cuts, which may have freed nothing" {
  expect room_before_the_tank.contains(`"was_cut_loose":true`)
  room = room_in(room_before_the_tank) else panic("it didn't come back")
  expect room.balloons.all(balloon => balloon.load_before_cut is none)
}

test "the load that a cut freed a balloon from is stored under the name that it has always had" {
  text = text_of(midnight).replace(`"carrying":`, `"cut_loose_from":3.25,"carrying":`)
  room = room_in(text) else panic("it didn't come back")
  expect room.balloons.all(balloon => balloon.load_before_cut == 3.25)
  expect text_of(room).contains(`"cut_loose_from":3.25`)
}

test "a figure that's far out of range, or isn't a number, is refused" {
  var kept = packed(midnight)
  figure = each(F64.nan(), F64.infinity(), -1e30, 1e30)
  match each(0..10) {
    0 => kept.width = figure
    1 => kept.minutes = figure
    2 => kept.wakes_at = figure
    3 => kept.joints[7].x = figure
    4 => kept.joints[7].y = figure
    5 => kept.joints[7].depth = figure
    6 => kept.balloons[2].body.x = figure
    7 => kept.balloons[2].helium = figure
    8 => kept.balloons[2].load_before_cut = figure * 1e300
    else => kept.balloons[2].carrying = figure * 1e300
  }

  expect not comes_back(kept)
}

test "a room with every point thrown anywhere comes back, and settles in one piece" (seed: u32) {
  set_time_limit(120s)
  var kept = packed(midnight), dice = random.new(seed)
  spread = dice.float()
  for edit joint in kept.joints { (joint.x, joint.y) = anywhere(edit dice, spread) }
  for edit balloon in kept.balloons {
    (balloon.body.x, balloon.body.y) = anywhere(edit dice, spread)
    if dice.below(4) == 0 { balloon.helium = 0.0 }
  }

  var room = room_in(json.encode(kept)) else panic("it didn't come back")
  let_pass(edit room, 5)
  expect room_in(text_of(room)) is not none
  for ribbon in room.tangle.ribbons {
    places = ribbon.joints.map(joint => room.joints[joint].position)
    for i in 1..places.size {
      expect places[i].distance_to(places[i - 1]) < loads.link_length * 1.25
    }
  }
}

fn anywhere(edit dice: random.Rng, spread: F64) -> (F64, F64) {
  (dice.float() * 400.0 * spread, dice.float() * 400.0 * spread)
}

test "the fullest room comes back, with every link cut and three badges on each end" {
  var room = aftermath.room_of_width(1600.0), ribbon = 0
  while ribbon < room.tangle.ribbons.size {
    if play.snip(edit room, Spot { ribbon, along: 1 }) == :too_short { ribbon += 1 }
  }

  for number in 0..281 {
    for along in [0, 0, 0, 1, 1, 1] {
      _ = play.hang_badge(edit room, Spot { ribbon: number, along }, "山".repeat(12), :brass)
    }
  }

  back = room_in(text_of(room)) else panic("it didn't come back")
  expect back.tangle.ribbons.size == 281 and back.badges.size == (2 * 281 - 12) * 3
}

test "a knot keeps the badges of all its ends, and tying leaves nothing to pile up" {
  var room = copy midnight
  for _ in 0..5 {
    tie_tails(edit room, 4, 5)
    expect play.snip(edit room, Spot { ribbon: 4, along: 30 }) == :untied
  }

  for ribbon in [4, 4, 4, 5, 5, 5] {
    expect play.hang_badge(edit room, room.tail_of(ribbon), "Mo", :paper)
  }

  tie_tails(edit room, 4, 5)
  back = room_in(text_of(room)) else panic("it didn't come back")
  expect back.badges.size == 8 and back.joints.size == midnight.joints.size
}

test "a knot and a doze that had begun are finished in the room that comes back" {
  var room = copy midnight
  expect play.take_hold(edit room, Spot { ribbon: 0, along: 22 })
  expect play.tie_to(edit room, Spot { ribbon: 6, along: 18 })
  room.clock.doze()
  motion.advance(edit room, 0.1)
  var back = room_in(text_of(room)) else panic("it didn't come back")
  let_pass(edit back, 5)
  expect back.tangle.bunch_of(0) == [0, 6] and back.clock.reading() == "1:00 a.m."
}

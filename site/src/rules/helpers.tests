// What the tests of the rules have in common.
import ./aftermath
import ./balloon { Look }
import ./helium
import ./motion
import ./play
import ./room { Arrival, Room }
import ./tangle { Spot }

// The page kept this at 2:00 with Sky snipped. Its figures have been cut to two decimals.
pub const room_before_the_tank: Str = embed "room_before_the_tank.json"

// The room that a night starts with, and the numbers of some of its balloons.
pub fn midnight(has_vents: Bool = true) -> Room {
  var room = aftermath.room_of_width(1000.0)
  room.air.is_moving = has_vents
  room
}

pub const pearl = 1
pub const lilac = 5
pub const cherry = 6
pub const sky = 8
pub const lemon = 9

// A room of still air, with a balloon of each lift and number of links, a meter apart.
pub fn room_with(balloons: [(F64, Int)]) -> Room {
  var room = Room(800.0)
  room.air.is_moving = false
  for i, (lift, links) in balloons {
    room.add_balloon(300.0 + F64(i) * 100.0, Arrival { look: Look.all[i], lift, links })
  }

  room
}

pub fn let_pass(edit room: Room, seconds: Int) {
  for _ in 0..seconds * 30 { motion.advance(edit room, 1.0 / 30.0) }
}

pub fn neck_height(room: Room, balloon: Int) -> F64 {
  room.joints[room.neck_of(balloon)].position.y
}

pub fn tie(edit room: Room, from: Spot, to: Spot) {
  expect play.take_hold(edit room, from) and play.tie_to(edit room, to)
  let_pass(edit room, 2)
  expect room.hand == :empty
}

pub fn tie_tails(edit room: Room, first: Int, second: Int) {
  (from, to) = (room.tail_of(first), room.tail_of(second))
  tie(edit room, from, to)
}

pub fn burst(edit room: Room, balloon: Int) {
  while not room.balloons[balloon].is_tight() { room.edit_balloons()[balloon].helium += 0.5 }
  expect helium.puff(edit room, balloon, :fill) == :burst
}

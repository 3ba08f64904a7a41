// The place on a ribbon that the guest is attending to. The keys move it, and the pointer takes it
// to whatever it touches. The readout describes its ribbon.
import ./night
import ./rules/aftermath
import ./rules/room { Room }
import ./rules/tangle { Spot }

var wanted: Spot? = none

// What was wanted may be gone after a snip or a fresh start, so this is the nearest that there is.
pub live spot = nearest_to(night.room, @wanted else first_spot(night.room))

// Cherry is in the middle of the room, under the mirror ball.
fn first_spot(room: Room) -> Spot {
  Spot { ribbon: aftermath.number_of(room, :cherry), along: 5 }
}

fn nearest_to(room: Room, near: Spot) -> Spot {
  ribbon = min(near.ribbon, room.tangle.ribbons.size - 1)
  first = if ribbon < room.balloons.size { 1 } else { 0 }
  Spot { ribbon, along: near.along.clamp(first, room.tail_of(ribbon).along) }
}

pub fn go_to(spot: Spot) { @wanted = spot }

pub fn go_to_ribbon(ribbon: Int) { @wanted = Spot { ..@spot, ribbon } }

pub fn slide(links: Int) { @wanted = Spot { ..@spot, along: @spot.along + links } }

// Steps through the ribbons from left to right by where their heads are, and round again.
pub fn step_across(steps: Int) {
  room = night.room
  in_order = List
    .filled_by(room.tangle.ribbons.size, ribbon => ribbon)
    .sorted_by(ribbon => room.joint_at(Spot { ribbon, along: 0 }).position.x.ordered_bits())
  position = in_order.find(@spot.ribbon) else panic("the cursor is always on a ribbon")
  go_to_ribbon(in_order[(position + steps).floor_mod(in_order.size)])
}

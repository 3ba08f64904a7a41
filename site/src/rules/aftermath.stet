// The room as the two parties left it.
import ./badge { Badge }
import ./balloon { Look }
import ./motion
import ./room { Arrival, Room }
import ./tangle { Spot }

// Each has its place between the left wall, at 0, and the right one, at 1.
const leftovers: List<(F64, Arrival)> = [
  (0.05, Arrival { look: :sage, lift: 1.05, links: 24, leak: 0.3 }),
  (0.11, Arrival { look: :pearl, lift: 3.1, links: 22, leak: 0.5 }),
  (0.287, Arrival { look: :gold, lift: 2.2, links: 11, leak: 0.3, height: 245.0 }),
  (0.29, Arrival { look: :silver, lift: 1.62, links: 32, leak: 0.5, height: 225.0 }),
  (0.293, Arrival { look: :blush, lift: 1.7, links: 10, leak: 0.42, height: 235.0 }),
  (0.42, Arrival { look: :lilac, lift: 0.4, links: 20, leak: 0.45 }),
  (0.54, Arrival { look: :cherry, lift: 1.6, links: 30, leak: 0.4 }),
  (0.62, Arrival { look: :lime, lift: 0.85, links: 22, leak: 0.32 }),
  (0.7, Arrival { look: :sky, lift: 2.5, links: 35, leak: 0.48 }),
  (0.79, Arrival { look: :lemon, lift: 3.3, links: 18, leak: 0.62 }),
  (0.86, Arrival { look: :magenta, lift: 1.3, links: 26, leak: 0.36 }),
  (0.94, Arrival { look: :tangerine, lift: 2.05, links: 31, leak: 0.3 }),
]

// A room that's narrower than this, as on a phone, does without four of the balloons.
const spacious_width = 560.0

fn leftovers_for(is_spacious: Bool) -> List<(F64, Arrival)> {
  leftovers.filter(
    ((_, arrival)) => is_spacious or arrival.look is not (:sage | :lilac | :lime | :tangerine)
  )
}

// How these balloons started out, or none if they aren't the ones that a night begins with.
pub fn arrivals_of(looks: [Look]) -> List<Arrival>? {
  arrivals = leftovers_for(looks.size == leftovers.size).map(((_, arrival)) => arrival)
  if arrivals.map(arrival => arrival.look) == looks { arrivals } else { none }
}

pub fn room_of_width(width: F64) -> Room {
  var room = Room(width)
  for (across, arrival) in leftovers_for(width >= spacious_width) {
    room.add_balloon(across * width, arrival)
  }

  tie_bouquet(edit room)
  otto = room.tangle.joint_at(room.tail_of(number_of(room, :magenta)))
  room.hang(Badge { name: "Otto", stock: :paper, joint: otto, was_left_behind: true })

  // The bouquet's balloons start in one place, and need a moment to jostle apart.
  motion.advance(edit room, 1.0)
  room
}

// Two short ribbons are knotted partway down a long one, and together they fly the bride's badge.
fn tie_bouquet(edit room: Room) {
  knot = room.tangle.joint_at(Spot { ribbon: number_of(room, :silver), along: 9 })
  for look in [Look.gold, Look.blush] {
    room.knot(room.tangle.joint_at(room.tail_of(number_of(room, look))), knot)
  }

  room.hang(Badge { name: "Ines", stock: :card, joint: knot, was_left_behind: true })
}

pub fn number_of(room: Room, look: Look) -> Int {
  room.balloons.find_where(balloon => balloon.look == look)
    else panic("every room has this balloon")
}

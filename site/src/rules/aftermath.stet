// The room as the two parties left it.
import ./balloon { Look }
import ./room { Room }

// `across` is the balloon's place between the left wall, at 0, and the right one, at 1.
data Leftover {
  look: Look,
  across: F64,
  lift: F64,
  links: Int,
  leak: F64,
  needs_space: Bool = false,
}

const leftovers: List<Leftover> = [
  Leftover { look: :sage, across: 0.06, lift: 1.05, links: 24, leak: 0.3, needs_space: true },
  Leftover { look: :pearl, across: 0.14, lift: 3.1, links: 22, leak: 0.5 },
  Leftover { look: :gold, across: 0.24, lift: 2.2, links: 33, leak: 0.36 },
  Leftover { look: :silver, across: 0.29, lift: 1.75, links: 29, leak: 0.5, needs_space: true },
  Leftover { look: :blush, across: 0.33, lift: 1.9, links: 30, leak: 0.42 },
  Leftover { look: :lilac, across: 0.42, lift: 0.4, links: 20, leak: 0.45 },
  Leftover { look: :cherry, across: 0.52, lift: 1.6, links: 30, leak: 0.4 },
  Leftover { look: :lime, across: 0.61, lift: 0.85, links: 22, leak: 0.32, needs_space: true },
  Leftover { look: :sky, across: 0.7, lift: 2.5, links: 35, leak: 0.48 },
  Leftover { look: :lemon, across: 0.79, lift: 3.3, links: 18, leak: 0.62 },
  Leftover { look: :magenta, across: 0.86, lift: 1.3, links: 26, leak: 0.36 },
  Leftover { look: :tangerine, across: 0.94, lift: 2.05, links: 31, leak: 0.3, needs_space: true },
]

// A room that's narrower than this, as on a phone, has only eight of the balloons.
const spacious_width = 560.0

pub fn room_of_width(width: F64) -> Room {
  var room = Room { width }
  for leftover in leftovers {
    if leftover.needs_space and width < spacious_width { continue }
    x = leftover.across * width
    room.add_balloon(leftover.look, x, leftover.lift, leftover.links, leak: leftover.leak)
  }

  room
}

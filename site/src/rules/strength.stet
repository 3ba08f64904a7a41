// What a bunch is strong enough to do. This goes by lifts, weights and lengths alone, so neither a
// slow fall, a bat nor a draft can make a bunch seem stronger than it is.
import ./joint { Joint }
import ./loads { link_length, link_weight }
import ./room { Room, ceiling }
import ./tangle { Tangle }
import ./vector { Vector }

// Whether some team of balloons, with their ribbons taut, can lift a joint above this height.
// Adding up the whole bunch won't do, since some of it may stay on the floor or hang slack.
pub fn can_keep_up(room: Room, joint: Int, height: F64) -> Bool {
  require 0 <= joint < room.joints.size
  claim never panics

  // Hanging the bunch from the joint measures how much ribbon leads to each neck.
  var hung = List.filled(room.joints.size, -F64.infinity())
  hoist(edit hung, room.tangle, joint, 0.0)
  var helpers = List<Helper>()
  for number, balloon in room.balloons {
    neck = room.neck_of(number)
    reach = -hung[neck]
    if balloon.lift() > 0.0 and height + reach + balloon.stem() + balloon.radius() < ceiling {
      helpers.push(Helper { neck, lift: balloon.lift(), reach })
    }
  }

  // Those with the most to spare join the team first.
  helpers.sort_by(it => (it.reach / link_length * link_weight - it.lift).ordered_bits())
  var heights = List.filled(room.joints.size, 0.0), lift = 0.0
  for helper in helpers {
    hoist(edit heights, room.tangle, helper.neck, height + helper.reach)
    lift += helper.lift
    if lift > grams_aloft(room, heights) { return true }
  }

  false
}

data Helper { neck: Int, lift: F64, reach: F64 }

// Raises a joint, and with it every other that would be left more than a link below its neighbor.
pub fn hoist(edit heights: [F64], tangle: Tangle, joint: Int, height: F64) {
  require heights.size == tangle.joint_count, 0 <= joint < heights.size

  heights[joint] = max(heights[joint], height)
  var has_risen = true
  while has_risen {
    has_risen = false
    for ribbon in tangle.ribbons {
      for joints in [ribbon.joints, ribbon.joints.reversed()] {
        var lowest = -F64.infinity()
        for next in joints {
          if heights[next] < lowest { (heights[next], has_risen) = (lowest, true) }
          lowest = heights[next] - link_length
        }
      }
    }
  }
}

// The ribbon, badges and spent balloons that would be off the floor, with the joints this high.
pub fn grams_aloft(room: Room, heights: [F64]) -> F64 {
  require heights.size == room.joints.size

  joints = heights.map(y => Joint { position: Vector { y } })
  var grams = loads.weights(joints, room.tangle.ribbons).sum()
  for badge in room.badges {
    if heights[badge.joint] > 0.0 { grams += badge.stock.grams }
  }

  for number, balloon in room.balloons {
    if heights[room.neck_of(number)] > 0.0 { grams += max(0.0, -balloon.lift()) }
  }

  grams
}

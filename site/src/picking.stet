// What the tool would be used on, with the pointer at some place in the picture. aim.stet finds
// what's there, and this says which of those things comes first.
import ./aim
import ./rules/play
import ./rules/room { Room }
import ./rules/tangle { Spot }
import ./rules/vector { Vector }
import ./tools { Tool }

// Only the bat and the scissors pick a balloon itself, and only the scissors pick a badge itself.
// To the other tools, each stands for a spot on its ribbon.
pub type Pick = ribbon(Spot) | balloon(Int) | badge(number: Int, end: Spot) | nothing

// Things come in the order that they're drawn, from the front: balloons, badges and then ribbons.
pub fn pick_at(room: Room, tool: Tool, place: Vector, reach: F64) -> Pick {
  // The pointer sees through the balloon of a ribbon in hand, since that may float along under it.
  if aim.balloon_at(room, place, number => not is_in_hand(room, number)) is some(number) {
    return pick_on_balloon(room, tool, number, place, reach)
  }

  // A ribbon that's being led has no use for anything else that it passes.
  if is_leading(room, tool) { return :nothing }

  if aim.badge_at(room, place) is some(number) {
    end = room.tangle.end_at(room.badges[number].joint) else panic("a badge is always on an end")
    if is_usable(room, end) {
      return if tool == :snip { :badge(number, end) } else { :ribbon(end) }
    }
  }

  if aim.spot_near(room, place, reach, spot => is_usable(room, spot)) is some(spot) {
    return :ribbon(if tool == :badge { play.end_near(room, spot) } else { spot })
  }

  // With nothing behind it, the balloon in hand is what's meant, and the guest is told why not.
  own = aim.balloon_at(room, place, number => is_in_hand(room, number)) else return :nothing
  :ribbon(room.tail_of(own))
}

fn pick_on_balloon(room: Room, tool: Tool, number: Int, place: Vector, reach: F64) -> Pick {
  if is_leading(room, tool) { return :balloon(number) }
  match tool {
    :helium => :ribbon(Spot { ribbon: number, along: 1 })
    :tie | :badge => :ribbon(room.tail_of(number))
    :bat | :snip => :ribbon(spot_under(room, number, place, reach) else return :balloon(number))
  }
}

// A whole balloon shields all ribbon. A scrap doesn't shield its own, since it may be lying on all
// that's left of that, and it shields the others only where it's painted.
fn spot_under(room: Room, balloon: Int, place: Vector, reach: F64) -> Spot? {
  if not room.balloons[balloon].is_burst() { return none }
  is_near_miss = not aim.is_painted_at(room, balloon, place)
  aim.spot_near(room, place, reach, spot => spot.ribbon == balloon or is_near_miss)
}

fn is_leading(room: Room, tool: Tool) -> Bool { tool == :bat and room.hand is :holding(_, _) }

fn is_in_hand(room: Room, ribbon: Int) -> Bool {
  room.hand is :holding(joint, _) and room.tangle.ribbons[ribbon].joints.has(joint)
}

// A ribbon in hand is offered only what it could be tied to.
fn is_usable(room: Room, spot: Spot) -> Bool {
  room.hand is not :holding(_, _) or play.can_tie_to(room, spot)
}

// Turns what a mouse, a pen or a finger does in the room into uses of the tool.
import ./aim
import ./commands
import ./cursor
import ./night
import ./picture { flipped }
import ./rules/play
import ./rules/tangle { Spot }
import ./rules/vector { Vector }
import ./tools

// In the picture's centimeters, and centimeters a second.
const mouse_reach = 13.0
const finger_reach = 22.0
const shortest_drag = 14.0
const slowest_swipe = 150.0

data Sighting { place: Vector, time_stamp: F64, reach: F64 }

// `is_swipe` is true of a press with the bat that didn't land on a ribbon.
data Press { id: Int, start: Vector, is_swipe: Bool = false, is_drag: Bool = false }

var latest: Sighting? = none
var press: Press? = none

// Things drift under a pointer that's keeping still, so these follow the room as well. The
// pointer sees through the balloon of a ribbon in hand, since that may float along under it.
pub live balloon = if @latest is some(latest) {
  aim.balloon_at(night.room, latest.place, number => not is_in_hand(number))
} else {
  none
}

// Balloons are drawn in front of badges.
live badge = if @balloon is none and @latest is some(latest) {
  aim.badge_at(night.room, latest.place)
} else {
  none
}

pub live spot = spot_under_pointer()

fn spot_under_pointer() -> Spot? {
  Sighting { place, reach, .. } = try @latest
  room = night.room
  if tools.is_holding and tools.tool == :bat { return none }

  if @balloon is some(number) {
    match tools.tool {
      // A scrap doesn't shield its own ribbon, since it may be lying on all that's left of that.
      :bat | :snip => if not room.balloons[number].is_burst() {
        return none
      } else if aim.is_painted_at(room, number, place) {
        return aim.spot_near(room, place, reach, spot => spot.ribbon == number)
      }
      :helium => return Spot { ribbon: number, along: 1 }

      // To a tool that needs an end of ribbon, a balloon stands for the end of its own.
      :tie | :badge => return room.tail_of(number)
    }
  }

  // A badge stands for the end that it hangs from.
  if @badge is some(number) {
    end = room.tangle.end_at(room.badges[number].joint) else panic("a badge is always on an end")
    if is_usable(end) { return end }
  }

  if aim.spot_near(room, place, reach, is_usable) is some(near) {
    return if tools.tool == :badge { play.end_near(room, near) } else { near }
  }

  // With nothing behind it, the balloon in hand is what's meant, and the guest is told why not.
  room.tail_of(try aim.balloon_at(room, place, is_in_hand))
}

fn is_in_hand(ribbon: Int) -> Bool {
  night.room.hand is :holding(joint, _) and night.room.tangle.ribbons[ribbon].joints.has(joint)
}

fn is_usable(spot: Spot) -> Bool { not tools.is_holding or play.can_tie_to(night.room, spot) }

fn sighting_of(event: PointerEvent) -> Sighting {
  size = Vector { x: event.width, y: event.height }
  Sighting {
    place: aim.place_in_picture(Vector { x: event.x, y: event.y }, size, night.room.width),
    time_stamp: event.time_stamp,
    reach: if event.touch { finger_reach } else { mouse_reach },
  }
}

fn look_at(seen: Sighting) {
  @latest = seen
  commands.show_cursor(false)
  if @spot is some(spot) {
    cursor.go_to(spot)
  } else if @balloon is some(number) and not tools.is_holding {
    cursor.go_to_ribbon(number)
  }
}

// The guest does one thing at a time, so a second finger is ignored until the first has lifted.
fn is_stray(event: PointerEvent) -> Bool { @press is some(press) and press.id != event.id }

pub fn down(event: PointerEvent) {
  if event.button != 0 or is_stray(event) { return }
  seen = sighting_of(event)
  look_at(seen)
  @press = Press { id: event.id, start: seen.place, is_swipe: tools.tool == :bat and @spot is none }

  if tools.tool == :tie and tools.is_holding {
    finish_tie()
  } else if tools.tool == :snip and @badge is some(number) {
    tools.snip_badge(number)
  } else if @spot is some(spot) {
    tools.use_on(spot)
  } else if @balloon is some(number) {
    if tools.tool == :bat {
      tools.tap(number, aim.place_by_balloon(night.room, number, seen.place))
    } else {
      tools.say("Mind the balloon! Snip its ribbon instead.")
    }
  }
}

pub fn move(event: PointerEvent) {
  if is_stray(event) { return }
  seen = sighting_of(event)
  before = @latest else seen
  look_at(seen)
  tools.lead(flipped(seen.place))

  Press { id, start, is_swipe, .. } = @press else return
  if start.distance_to(seen.place) < shortest_drag { return }
  @press = Press { id, start, is_swipe, is_drag: true }
  if is_swipe { swipe(before, seen) }
}

fn swipe(from: Sighting, to: Sighting) {
  seconds = max(4.0, to.time_stamp - from.time_stamp) / 1000.0
  velocity = (flipped(to.place) - flipped(from.place)) / seconds
  if velocity.length() < slowest_swipe { return }
  for number in aim.balloons_along(night.room, from.place, to.place) {
    tools.swipe(number, velocity * 1.3)
  }
}

// After a plain click with the tie tool the ribbon stays in hand, for a second click to tie it.
pub fn up(event: PointerEvent) {
  if is_stray(event) { return }
  ended = @press.take() else return
  if tools.tool != :tie {
    tools.let_go()
  } else if ended.is_drag and tools.is_holding {
    finish_tie()
  }
}

fn finish_tie() {
  if @spot is some(spot) { tools.tie_to(spot) } else { tools.let_go() }
}

// A finger leaves when it lifts.
pub fn leave() {
  if @press is none { @latest = none }
}

pub fn cancel() {
  @press = none
  @latest = none
  tools.let_go()
}

// A button that's let go in another window is never reported.
task cancel_on_blur {
  loop {
    await Window.wait_for(["blur"])
    cancel()
  }
}

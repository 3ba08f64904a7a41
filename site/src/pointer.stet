// Turns what a mouse, a pen or a finger does in the room into uses of the tool.
import ./aim
import ./commands
import ./cursor
import ./night
import ./picking { Pick }
import ./picture { flipped }
import ./rules/tangle { Spot }
import ./rules/vector { Vector }
import ./tools

// In the picture's centimeters, and centimeters a second.
const mouse_reach = 13.0
const finger_reach = 22.0
const shortest_drag = 14.0
const slowest_swipe = 150.0

data Sighting { place: Vector, time_stamp: F64, reach: F64 }

// `is_swipe` is true of a press with the bat that didn't land on a ribbon.
data Press { id: Int, start: Vector, is_swipe: Bool = false, is_drag: Bool = false }

var latest: Sighting? = none
var press: Press? = none

// Things drift under a pointer that's keeping still, so this follows the room as well.
live pick: Pick = if @latest is some(latest) {
  picking.pick_at(night.room, tools.tool, latest.place, latest.reach)
} else {
  :nothing
}

pub live spot: Spot? = if @pick is :ribbon(spot) | :badge(_, spot) { spot } else { none }

// Whether a press would do something. The scissors do nothing to a balloon.
pub live is_on_target = @spot is not none or (@pick is :balloon(_) and tools.tool == :bat)

fn sighting_of(event: PointerEvent) -> Sighting {
  size = Vector { x: event.width, y: event.height }
  Sighting {
    place: aim.place_in_picture(Vector { x: event.x, y: event.y }, size, night.room.width),
    time_stamp: event.time_stamp,
    reach: if event.touch { finger_reach } else { mouse_reach },
  }
}

fn look_at(seen: Sighting) {
  @latest = seen
  commands.show_cursor(false)
  if @spot is some(spot) {
    cursor.go_to(spot)
  } else if @pick is :balloon(number) and not tools.is_holding {
    cursor.go_to_ribbon(number)
  }
}

// The guest does one thing at a time, so a second finger is ignored until the first has lifted.
fn is_stray(event: PointerEvent) -> Bool { @press is some(press) and press.id != event.id }

pub fn down(event: PointerEvent) {
  if event.button != 0 or is_stray(event) { return }
  seen = sighting_of(event)
  look_at(seen)
  @press = Press { id: event.id, start: seen.place, is_swipe: tools.tool == :bat and @spot is none }
  use_tool(seen.place)
}

fn use_tool(place: Vector) {
  match @pick {
    :ribbon(spot) => tools.use_on(spot)
    :balloon(number) =>
      tools.use_on_balloon(number, aim.place_by_balloon(night.room, number, place))
    :badge(number, _) => tools.snip_badge(number)
    :nothing => tools.use_on_nothing()
  }
}

pub fn move(event: PointerEvent) {
  if is_stray(event) { return }
  seen = sighting_of(event)
  before = @latest else seen
  look_at(seen)
  tools.lead(flipped(seen.place))

  Press { id, start, is_swipe, .. } = @press else return
  if start.distance_to(seen.place) < shortest_drag { return }
  @press = Press { id, start, is_swipe, is_drag: true }
  if is_swipe { swipe(before, seen) }
}

fn swipe(from: Sighting, to: Sighting) {
  seconds = max(4.0, to.time_stamp - from.time_stamp) / 1000.0
  velocity = (flipped(to.place) - flipped(from.place)) / seconds
  if velocity.length() < slowest_swipe { return }
  for number in aim.balloons_along(night.room, from.place, to.place) {
    tools.swipe(number, velocity * 1.3)
  }
}

// After a plain click with the tie tool the ribbon stays in hand, for a second click to tie it.
pub fn up(event: PointerEvent) {
  if is_stray(event) { return }
  ended = @press.take() else return
  if tools.tool != :tie {
    tools.let_go()
  } else if ended.is_drag and tools.is_holding and @latest is some(latest) {
    use_tool(latest.place)
  }
}

// A finger leaves when it lifts.
pub fn leave() {
  if @press is none { @latest = none }
}

pub fn cancel() {
  @press = none
  @latest = none
  tools.let_go()
}

// A button that's let go in another window is never reported.
task cancel_on_blur {
  loop {
    await Window.wait_for(["blur"])
    cancel()
  }
}

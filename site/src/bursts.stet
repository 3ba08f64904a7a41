// The bursts whose shreds are in the air. They're only a picture, so they're no part of the room,
// and neither Redo nor a reload can bring them back.
import ./picture
import ./rules/balloon { Look }
import ./rules/room { Room }
import ./rules/vector { Vector }

// `middle` and `radius` are the balloon's, as it was last drawn, and `progress` runs from 0 to 1.
pub data Burst { key number: Int, look: Look, middle: Vector, radius: F64, progress: F64 = 0.0 }

const flight_milliseconds = 700.0

pub var in_the_air: List<Burst> = []

// `before` is the room as it was while the balloon was whole.
pub fn show(before: Room, number: Int) {
  if Window.matches_media("(prefers-reduced-motion: reduce)") { return }
  (balloon, middle) = (before.balloons[number], picture.balloon_place(before, number))
  @in_the_air.push(Burst { number, look: balloon.look, middle, radius: balloon.radius() })
}

// For when the room that they burst in has gone.
pub fn clear() { @in_the_air = [] }

task fly_apart {
  run while not @in_the_air.is_empty()

  var last_frame = await Window.next_frame()
  loop {
    now = await Window.next_frame()
    for edit burst in @in_the_air { burst.progress += (now - last_frame) / flight_milliseconds }
    @in_the_air.retain(burst => burst.progress < 1.0)
    last_frame = now
  }
}

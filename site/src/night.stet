// The room that's on the screen, and the loop that keeps it moving.
import page
import ./picture
import ./rules/aftermath
import ./rules/motion
import ./rules/room { Room }

pub var room = aftermath.room_of_width(960.0)

// The room takes the shape of the space that the page has for it, within reason.
fn fitting_width() -> F64 {
  stage = page.rect(".stage") else return @room.width
  if stage.height <= 0.0 { return @room.width }
  (picture.height * stage.width / stage.height).round().clamp(300.0, 1600.0)
}

pub fn start_over() {
  are_vents_on = @room.air.is_moving
  @room = aftermath.room_of_width(fitting_width())
  @room.air.is_moving = are_vents_on
}

pub fn change<T>(apply: fn(edit Room) -> T) -> T { apply(edit @room) }

pub fn doze() { @room.clock.doze() }

pub fn switch_vents() { @room.air.is_moving = not @room.air.is_moving }

task fit_the_window {
  await next_draw()
  if Window.matches_media("(prefers-reduced-motion: reduce)") { switch_vents() }
  start_over()
  loop {
    await Window.wait_for(["resize"])
    @room.resize(fitting_width())
  }
}

task keep_moving {
  var last_frame = await Window.next_frame()
  loop {
    now = await Window.next_frame()

    // A hidden tab gets no frames, so a long gap counts as a short one.
    motion.advance(edit @room, min(now - last_frame, 100.0) / 1000.0)
    last_frame = now
  }
}

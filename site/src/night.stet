// The room that's on the screen, and the loop that keeps it moving.
import page
import ./picture
import ./rules/aftermath
import ./rules/motion

pub var room = aftermath.room_of_width(960.0)

// The room takes the shape of the space that the page has for it, within reason.
fn fitting_width() -> F64 {
  stage = page.rect(".stage") else return @room.width
  if stage.height <= 0.0 { return @room.width }
  (picture.height * stage.width / stage.height).round().clamp(300.0, 1600.0)
}

task fit_the_window {
  await next_draw()
  @room = aftermath.room_of_width(fitting_width())
  loop {
    await Window.wait_for(["resize"])
    @room.resize(fitting_width())
  }
}

task keep_moving {
  var last_frame = await Window.next_frame()
  loop {
    now = await Window.next_frame()

    // A hidden tab gets no frames, so a long gap counts as a short one.
    motion.advance(edit @room, min(now - last_frame, 100.0) / 1000.0)
    last_frame = now
  }
}

// Moves the room on at each frame.
import ./night
import ./rules/motion

task keep_moving {
  var last_frame = await Window.next_frame()
  loop {
    now = await Window.next_frame()

    // A hidden tab gets no frames, so a long gap counts as a short one.
    seconds = min(now - last_frame, 100.0) / 1000.0
    night.change_quietly(room => motion.advance(edit room, seconds))
    last_frame = now
  }
}

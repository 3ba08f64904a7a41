// The room that's on the screen, and the loop that keeps it moving.
import page
import extra/undo
import ./picture
import ./rules/aftermath
import ./rules/motion
import ./rules/play
import ./rules/room { Room, narrowest, widest }

pub var room = aftermath.room_of_width(960.0)

// The room as it was before each snip, knot, badge, doze and fresh start.
var history = undo.History<Room>.new(max_steps: 50)

pub live can_undo = @history.can_undo()
pub live can_redo = @history.can_redo()

// The room takes the shape of the space that the page has for it, within reason.
fn fitting_width() -> F64 {
  stage = page.rect(".stage") else return @room.width
  if stage.height <= 0.0 { return @room.width }
  (picture.height * stage.width / stage.height).round().clamp(narrowest, widest)
}

pub fn start_over() {
  @history.record(@room)
  go_to_midnight()
}

fn go_to_midnight() {
  are_vents_on = @room.air.is_moving
  @room = aftermath.room_of_width(fitting_width())
  @room.air.is_moving = are_vents_on
}

// Makes a change that leaves no step to undo, such as batting a balloon.
pub fn change<T>(apply: fn(edit Room) -> T) -> T { apply(edit @room) }

// Makes a change that can be undone, unless `did_change` finds that it was refused.
pub fn change_for_undo<T>(apply: fn(edit Room) -> T, did_change: fn(T) -> Bool) -> T {
  before = copy @room
  outcome = apply(edit @room)
  if did_change(outcome) { @history.record(before) }
  outcome
}

// Returns false if there's nothing to undo.
pub fn go_back() -> Bool {
  (width, air) = (@room.width, @room.air)
  if not @history.undo(edit @room) { return false }
  play.resume(edit @room, width, air)
  true
}

// Returns false if there's nothing to redo.
pub fn go_forward() -> Bool {
  (width, air) = (@room.width, @room.air)
  if not @history.redo(edit @room) { return false }
  play.resume(edit @room, width, air)
  true
}

pub live can_doze = not @room.clock.is_dozing() and not @room.clock.is_morning()

pub fn doze() {
  if not @can_doze { return }
  @history.record(@room)
  @room.clock.doze()
}

pub fn switch_vents() { @room.air.is_moving = not @room.air.is_moving }

task fit_the_window {
  await next_draw()
  if Window.matches_media("(prefers-reduced-motion: reduce)") { switch_vents() }
  go_to_midnight()
  loop {
    await Window.wait_for(["resize"])
    @room.resize(fitting_width())
  }
}

task keep_moving {
  var last_frame = await Window.next_frame()
  loop {
    now = await Window.next_frame()

    // A hidden tab gets no frames, so a long gap counts as a short one.
    motion.advance(edit @room, min(now - last_frame, 100.0) / 1000.0)
    last_frame = now
  }
}

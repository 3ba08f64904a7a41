// The room that's on the screen, and the loops that keep it moving and keep it for the next visit.
import page
import extra/undo
import widgets/toasts
import ./bursts
import ./cloakroom
import ./picture
import ./rules/aftermath
import ./rules/motion
import ./rules/play
import ./rules/room { Room, narrowest, widest }

pub var room = aftermath.room_of_width(960.0)

// Until the page has been measured, the room is only a stand-in.
var is_open = false

// The room as it was before each snip, knot, badge, puff, doze and fresh start.
var history = undo.History<Room>.new(max_steps: 50)

pub live can_undo = @history.can_undo()
pub live can_redo = @history.can_redo()

// The room takes the shape of the space that the page has for it, within reason.
fn fitting_width() -> F64 {
  stage = page.rect(".stage") else return @room.width
  if stage.height <= 0.0 { return @room.width }
  (picture.height * stage.width / stage.height).round().clamp(narrowest, widest)
}

pub fn start_over() {
  @history.record(@room)
  go_to_midnight()
  bursts.clear()
  cloakroom.leave(@room)
}

fn go_to_midnight() {
  are_vents_on = @room.air.is_moving
  @room = aftermath.room_of_width(fitting_width())
  @room.air.is_moving = are_vents_on
}

// Makes a change that leaves no step to undo, such as batting a balloon.
pub fn change<T>(apply: fn(edit Room) -> T) -> T {
  outcome = apply(edit @room)
  cloakroom.leave(@room)
  outcome
}

// Leads a ribbon or lets it go. That isn't play, since a passing pointer or a blur asks for it too.
pub fn move_hand(apply: fn(edit Room)) { apply(edit @room) }

// Makes a change that can be undone, unless `did_change` finds that it was refused.
pub fn change_for_undo<T>(apply: fn(edit Room) -> T, did_change: fn(T) -> Bool) -> T {
  before = copy @room
  outcome = apply(edit @room)
  if did_change(outcome) {
    @history.record(before)
    cloakroom.leave(@room)
  }

  outcome
}

// Returns false if there's nothing to undo.
pub fn go_back() -> Bool {
  (width, air) = (@room.width, @room.air)
  if not @history.undo(edit @room) { return false }
  bursts.clear()
  play.resume(edit @room, width, air)
  cloakroom.leave(@room)
  true
}

// Returns false if there's nothing to redo.
pub fn go_forward() -> Bool {
  (width, air) = (@room.width, @room.air)
  if not @history.redo(edit @room) { return false }
  play.resume(edit @room, width, air)
  cloakroom.leave(@room)
  true
}

pub live can_doze = not @room.clock.is_dozing() and not @room.clock.is_morning()

pub fn doze() {
  if not @can_doze { return }
  @history.record(@room)
  @room.clock.doze()
  cloakroom.leave(@room)
}

pub fn switch_vents() { @room.air.is_moving = not @room.air.is_moving }

fn open_the_room() {
  match cloakroom.collect() {
    :room(kept) => {
      air = @room.air
      @room = kept
      play.resume(edit @room, fitting_width(), air)
      news = if @room.clock.is_morning() { "It’s six o’clock." } else { "The night goes on." }
      toasts.show("Welcome back. {news}")
    }
    :ruined => {
      go_to_midnight()
      toasts.show(
        "The last night couldn’t be brought back, so it’s midnight again.",
        kind: :warning,
        duration: 10s,
      )
    }
    :nothing => go_to_midnight()
  }

  @is_open = true
}

task fit_the_window {
  await next_draw()
  if Window.matches_media("(prefers-reduced-motion: reduce)") { switch_vents() }
  open_the_room()
  loop {
    await Window.wait_for(["resize"])
    @room.resize(fitting_width())
  }
}

task keep_moving {
  var last_frame = await Window.next_frame()
  loop {
    now = await Window.next_frame()

    // A hidden tab gets no frames, so a long gap counts as a short one.
    motion.advance(edit @room, min(now - last_frame, 100.0) / 1000.0)
    last_frame = now
  }
}

task keep_up_to_date {
  run while @is_open

  loop {
    await sleep(1s)
    if Window.is_visible() { cloakroom.refresh(@room) }
  }
}

task keep_on_leaving {
  run while @is_open

  loop {
    await Window.wait_for(["visibilitychange", "pagehide"])
    cloakroom.refresh(@room)
  }
}

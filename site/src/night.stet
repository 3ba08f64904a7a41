// The room that's on the screen, the ways to change it, and the steps that Undo goes back over.
import extra/undo
import ./bursts
import ./cloakroom
import ./rules/aftermath
import ./rules/play
import ./rules/room { Room }

// Until the page has been measured, this is only a stand-in.
pub var room = aftermath.room_of_width(960.0)

// The room as it was before each snip, knot, badge, puff, doze and fresh start.
var history = undo.History<Room>.new(max_steps: 50)

pub live can_undo = @history.can_undo()
pub live can_redo = @history.can_redo()

// Makes a change that isn't play, and so doesn't put this room in place of another tab's. Leading a
// ribbon or letting it go is one, since a passing pointer or a blur asks for that too.
pub fn change_quietly(apply: fn(edit Room)) { apply(edit @room) }

// Makes a change that's kept at once, but leaves no step to undo, such as batting a balloon.
pub fn change<T>(apply: fn(edit Room) -> T) -> T {
  outcome = apply(edit @room)
  cloakroom.leave(@room)
  outcome
}

// Makes a change that's kept at once and can be undone, unless `did_change` finds it was refused.
pub fn change_for_undo<T>(apply: fn(edit Room) -> T, did_change: fn(T) -> Bool) -> T {
  before = copy @room
  outcome = apply(edit @room)
  if did_change(outcome) {
    @history.record(before)
    cloakroom.leave(@room)
  }

  outcome
}

// Makes a change that can be undone, and is never refused.
pub fn take_step<T>(apply: fn(edit Room) -> T) -> T { change_for_undo(apply, _ => true) }

pub type Way = back | forward

// Undoes a step or redoes one. Returns false if there's none to go to.
pub fn go(way: Way) -> Bool {
  (width, air) = (@room.width, @room.air)
  has_gone = match way {
    :back => @history.undo(edit @room)
    :forward => @history.redo(edit @room)
  }

  if not has_gone { return false }
  bursts.clear()
  change(room => play.resume(edit room, width, air))
  true
}

pub live can_doze = not @room.clock.is_dozing() and not @room.clock.is_morning()

pub fn doze() {
  if @can_doze { take_step(room => play.doze(edit room)) }
}

pub fn switch_vents() { @room.air.is_moving = not @room.air.is_moving }

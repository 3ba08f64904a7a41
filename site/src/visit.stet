// Which night the guest gets, on arriving or on starting over, and keeping it for the next visit.
import widgets/toasts
import ./bursts
import ./cloakroom
import ./night
import ./rules/aftermath
import ./rules/play
import ./rules/room { Room }
import ./walls

// The stand-in that's there until the room opens must never be kept.
var is_open = false

pub fn start_over() {
  fresh = midnight()
  night.take_step(room => room = fresh)
  bursts.clear()
}

// The vents stay as the guest has them.
fn midnight() -> Room {
  var room = aftermath.room_of_width(walls.fitting_width())
  room.air.is_moving = night.room.air.is_moving
  room
}

fn welcome_guest() -> Room {
  match cloakroom.collect() {
    :room(kept) => {
      var room = kept
      play.resume(edit room, walls.fitting_width(), night.room.air)
      news = if room.clock.is_morning() { "It’s six o’clock." } else { "The night goes on." }
      toasts.show("Welcome back. {news}")
      room
    }
    :ruined => {
      toasts.show(
        "The last night couldn’t be brought back, so it’s midnight again.",
        kind: :warning,
        duration: 10s,
      )
      midnight()
    }
    :nothing => midnight()
  }
}

task open_the_room {
  await next_draw()
  if Window.matches_media("(prefers-reduced-motion: reduce)") { night.switch_vents() }
  first = welcome_guest()
  night.change_quietly(room => room = first)
  @is_open = true
}

task keep_up_to_date {
  run while @is_open

  loop {
    await sleep(1s)
    if Window.is_visible() { cloakroom.refresh(night.room) }
  }
}

task keep_on_leaving {
  run while @is_open

  loop {
    await Window.wait_for(["visibilitychange", "pagehide"])
    cloakroom.refresh(night.room)
  }
}

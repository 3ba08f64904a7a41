// Where the room is left between visits. Every tab shares it, and the last to be played has it.
import ./rules/kept
import ./rules/room { Room }

const key = "room"

// What was there when this tab last looked, or last wrote.
var last_seen: Text? = none

pub type Found = room(Room) | nothing | ruined

pub fn collect() -> Found {
  @last_seen = Storage.get(:local, key)
  text = @last_seen else return :nothing
  :room(kept.room_in(text) else return :ruined)
}

// Leaves a room that the guest has just played, in place of any other.
pub fn leave(room: Room) {
  text = kept.text_of(room)
  if Storage.set(:local, key, text) { @last_seen = text }
}

// Brings this tab's room up to date, unless another tab has left its own there since.
pub fn refresh(room: Room) {
  text = kept.text_of(room)
  if Storage.set_if_unchanged(:local, key, @last_seen, text) { @last_seen = text }
}

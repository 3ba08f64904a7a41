// Where the room is left between visits. Every tab shares it, and the last to be played has it.
import page
import ./rules/kept
import ./rules/room { Room }

const room_key = "room"
const player_key = "last-played-in"

var tab_id = page.uuid()

// What was there when this tab last looked, or last wrote.
var last_seen: Text? = none

pub type Found = room(Room) | nothing | ruined

pub fn collect() -> Found {
  @last_seen = Storage.get(:local, room_key)
  text = @last_seen else return :nothing
  :room(kept.room_in(text) else return :ruined)
}

// Leaves a room that the guest has just played, in place of any other.
pub fn leave(room: Room) {
  _ = Storage.set(:local, player_key, @tab_id)
  write(room)
}

// Brings the room up to date. Only the tab that was played last may write over another's, and it
// leaves what it can't read for the next visit to deal with.
pub fn refresh(room: Room) {
  there = Storage.get(:local, room_key)
  if there == @last_seen
      or (was_played_last() and there is some(text) and kept.room_in(text) is not none) {
    write(room)
  }
}

fn was_played_last() -> Bool { Storage.get(:local, player_key) == @tab_id }

fn write(room: Room) {
  text = kept.text_of(room)
  if Storage.set(:local, room_key, text) { @last_seen = text }
}

// The feat "Snip one free". A balloon is freed by a cut or an untying in midair that rids it of a
// load that it couldn't have lifted to the ceiling, and the feat is earned once it's up there.
import ./balloon { Balloon }
import ./readings { balloons_with, posture_of }
import ./room { Room }
import ./strength { grams_aloft, hoist }

// The largest balloon's neck is 331 cm up when it's at the ceiling. This allows for ribbon that
// stretches, and for a balloon that counts as there when it's a little short.
const neck_at_ceiling = 320.0

// This comes before the cut, while the balloon still has its load. Being short of the ceiling isn't
// enough, since it may be on its way up.
pub fn note_cut(edit room: Room, ribbon: Int, snipped_joint: Int) {
  if room.joints[snipped_joint].seems_on_floor() { return }
  if ribbon >= room.balloons.size or posture_of(room, ribbon) != :hovering { return }
  load = load_at_ceiling(room, ribbon)
  if room.balloons[ribbon].lift() < load { room.edit_balloons()[ribbon].load_before_cut = load }
}

// A fill that would have lifted the load anyway cancels the cut, even if it's let out again.
pub fn note_fill(edit balloon: Balloon) {
  if balloon.load_before_cut is some(load) and balloon.lift() >= load {
    balloon.load_before_cut = none
  }
}

pub fn is_set_free(room: Room, number: Int) -> Bool {
  room.balloons[number].load_before_cut is not none and posture_of(room, number) == :at_ceiling
}

// The grams that a balloon has to lift to reach the ceiling. In a bunch, that's what would hang
// with all the balloons that have lift up there, less what the others can lift.
fn load_at_ceiling(room: Room, number: Int) -> F64 {
  require 0 <= number < room.balloons.size
  claim never panics

  var heights = List.filled(room.joints.size, 0.0), help = 0.0
  for other in balloons_with(room, number) {
    lift = room.balloons[other].lift()
    if lift <= 0.0 { continue }
    hoist(edit heights, room.tangle, room.neck_of(other), neck_at_ceiling)
    if other != number { help += lift }
  }

  grams_aloft(room, heights) - help
}

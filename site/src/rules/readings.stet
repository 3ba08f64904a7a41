// Measurements of the room, for the guest to read.
import ./balloon { Balloon }
import ./loads { link_weight, weight_on_end }
import ./room { Room, ceiling }

pub type Posture = hovering | at_ceiling | carried | spent | burst

// The height of a balloon's neck, which is how much ribbon hangs if that reaches the floor.
pub fn height_of(room: Room, balloon: Int) -> F64 { room.joints[room.neck_of(balloon)].position.y }

// How far a balloon could sink, and still be well clear of the floor.
pub fn clearance_of(balloon: Balloon) -> F64 { balloon.body.position.y - balloon.stem() - 10.0 }

pub fn posture_of(room: Room, number: Int) -> Posture {
  balloon = room.balloons[number]
  if balloon.is_burst() { return :burst }
  middle = balloon.body.position.y
  if middle >= ceiling - balloon.radius() - 3.0 { return :at_ceiling }
  if balloon.lift() > 0.0 { return :hovering }
  is_hanging = clearance_of(balloon) > 0.0 and balloon.carrying < 0.0
  if is_hanging and is_tied_or_held(room, number) { :carried } else { :spent }
}

// Otherwise an upward pull is only the drag of the ribbon itself.
fn is_tied_or_held(room: Room, ribbon: Int) -> Bool {
  room.tangle.ribbons[ribbon].joints.any(
    joint => room.tangle.is_knot(joint)
      or (room.hand is :holding(held, _) | :tying(held, _) and held == joint)
  )
}

// How many of a ribbon's links are off the floor, to the nearest one. It's found by weighing them.
pub fn links_aloft(room: Room, ribbon: Int) -> Int {
  heights = room.tangle.ribbons[ribbon].joints.map(joint => room.joints[joint].position.y)
  var grams = 0.0
  for i in 1..heights.size {
    grams += weight_on_end(heights[i - 1], heights[i]) + weight_on_end(heights[i], heights[i - 1])
  }

  (grams / link_weight).round().to_int_clamped(0, heights.size - 1)
}

// Until when a balloon has lift, if it's left to leak. It's none for one that has none now.
pub fn flight_text(room: Room, number: Int) -> Text? {
  balloon = room.balloons[number]
  if balloon.lift() <= 0.0 { return none }
  time = room.clock.reading_in(balloon.lift() / balloon.leak) else return "Flies past six."
  "Flies until {time}"
}

// How the night has left the balloons and the tank.
pub fn tally_text(room: Room) -> Text {
  flying = room.balloons.count(balloon => balloon.lift() > 0.0)
  burst = room.balloons.count(balloon => balloon.is_burst())
  "{flying} of {room.balloons.size} still {if flying == 1 { "has" } else { "have" }} lift, "
    + "{if burst == 0 { "none" } else { "{burst}" }} burst, "
    + "and {grams_text(room.tank_grams())} is left in the tank."
}

// The balloons whose ribbons are in one bunch with this ribbon.
pub fn balloons_with(room: Room, ribbon: Int) -> List<Int> {
  require 0 <= ribbon < room.tangle.ribbons.size
  claim never panics
  claim every number in result { 0 <= number < room.balloons.size }

  room.tangle.bunch_of(ribbon).filter(number => number < room.balloons.size)
}

pub fn tenths_of(grams: F64) -> Int { (grams * 10.0).round().to_int_clamped(-99999, 99999) }

// To a tenth of a gram, and never as "-0.0". Its space is one that a line can't break at.
pub fn grams_text(grams: F64) -> Text {
  tenths = tenths_of(grams)
  "{if tenths < 0 { "−" } else { "" }}{tenths.abs() / 10}.{tenths.abs() % 10}\u{a0}g"
}

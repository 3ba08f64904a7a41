import ./vector { Vector }

// A point that moves: the end of a link, or the middle of a balloon. Lengths are in centimeters.
pub data Joint { position: Vector, velocity: Vector = Vector {} }

pub fn Joint.is_on_floor(self) -> Bool { @position.y <= 0.0 }

import ./vector { Vector }

// Lengths are in centimeters, and forces are given as the grams that they'd hold up.
const gravity = 981.0
const floor_friction = 0.5

// Motion is worked out in steps of this many seconds.
pub const step = 1.0 / 480.0

// A point that moves: the end of a link, or the middle of a balloon. `depth` is how far toward the
// viewer it's drawn when it's on the floor, so that fallen ribbons don't hide each other.
pub data Joint { position: Vector, velocity: Vector = Vector {}, depth: F64 = 0.0 }

// `inertia` is in grams, and counts the air that has to be moved too. `drag` is the grams of air
// that the joint sweeps along in a second.
pub data Bulk { inertia: F64, drag: F64 }
pub Bulk is vector

pub fn Joint.is_on_floor(self) -> Bool { @position.y <= 0.0 }

// Ribbon that's being towed along the floor is pulled a hair above it.
pub fn Joint.seems_on_floor(self) -> Bool { @position.y < 1.0 }

// Changes the velocity by one step of a force, and of the air going by.
pub fn Joint.push(edit self, force: Vector, wind: Vector, bulk: Bulk) {
  claim identical(@position, old @position)

  // In air that keeps pace with it, a force of its own inertia speeds it up as gravity would.
  claim if wind == old @velocity
      and wind.y.abs() <= 1e4
      and force.y.abs() <= 1e4
      and 0.1 <= bulk.inertia <= 1e4
      and 0.0 <= bulk.drag <= 1e4 {
    (@velocity.y - wind.y - force.y / bulk.inertia * 981.0 / 480.0).abs() <= 1e-6
  }

  @velocity += (force * gravity + (wind - @velocity) * bulk.drag) * (step / bulk.inertia)
}

// Moves on by one step, but no nearer than `margin` to the floor, the ceiling or a wall.
pub fn Joint.move(edit self, room_size: Vector, margin: F64 = 0.0, bounce: F64 = 0.0) {
  spec height = old @position.y + old @velocity.y * step
  claim if margin <= height <= room_size.y - margin {
    @position.y == height and identical(@velocity.y, old @velocity.y)
  }

  claim if height < margin <= room_size.y - margin { @position.y == margin }
  claim if margin <= room_size.y - margin < height { @position.y == room_size.y - margin }

  @position += @velocity * step
  if not (margin <= @position.x <= room_size.x - margin) {
    @position.x = @position.x.clamp(margin, room_size.x - margin)
    @velocity.x *= -bounce
  }

  if not (margin <= @position.y <= room_size.y - margin) {
    @position.y = @position.y.clamp(margin, room_size.y - margin)

    // The harder it presses on the floor or the ceiling, the sooner it stops sliding.
    rub = floor_friction * @velocity.y.abs()
    @velocity.x -= @velocity.x.clamp(-rub, rub)
    @velocity.y *= -bounce
  }
}

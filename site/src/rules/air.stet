// The draft from the two vents in the floor, which take turns to blow.
import ./vector { Vector }

// `breath` swings from 1, when the vent is blowing hardest, to -1.
pub data Vent { x: F64, breath: F64 }

pub data Air { is_moving: Bool = true, seconds: F64 = 0.0 }

pub fn Air.vents(self, room_width: F64) -> [Vent; 2] {
  breath = if @is_moving { (@seconds / 6.0).sin() } else { 0.0 }
  [Vent { x: room_width * 0.36, breath }, Vent { x: room_width * 0.68, breath: -breath }]
}

// In centimeters a second.
pub fn Air.wind_at(self, place: Vector, room_width: F64) -> Vector {
  if not @is_moving { return Vector {} }
  sway = 15.0 * (@seconds / 5.0 + place.y / 70.0 + place.x / 150.0).sin()

  // The air turns back at the walls, so that nothing ends up in a corner.
  off_walls = 14.0 * (nearness(place.x, 70.0) - nearness(room_width - place.x, 70.0))
  var wind = Vector { x: sway + off_walls }
  for vent in @vents(room_width) {
    aside = place.x - vent.x
    wind.x += vent.breath * 0.2 * aside * nearness(aside, 110.0)
    wind.y += max(0.0, vent.breath) * 18.0 * nearness(aside, 60.0)
  }

  // The air at the floor is still.
  wind * min(1.0, place.y / 30.0)
}

// Falls smoothly from 1, at no distance, to almost nothing at twice `reach`.
fn nearness(distance: F64, reach: F64) -> F64 { (-(distance / reach).powi(2)).exp() }

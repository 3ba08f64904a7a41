// The outlines that balloons are both drawn and picked by, as SVG paths. A balloon has a radius of
// 100 here, and its neck is at 136. A scrap hangs from its neck, which is 100 above its middle.
import ./rules/balloon { Balloon }
import ./rules/vector { Vector }

pub const skin =
  "M0 124C-30 118-96 66-96-6C-96-66-54-104 0-104C54-104 96-66 96-6C96 66 30 118 0 124Z"

pub const lip = "M-5 120L-13 139Q0 145 13 139L5 120Z"
pub const scrap = "M-24-108Q0-118 24-108L10-80C50-62 84-10 78 52L52 20L44 92L16 40L-8 104L-28 36L-62 78L-58 14L-84 30C-78-24-46-64-10-80Z"

// With this many, a polygon is within half a millimeter of the largest balloon's curves.
const sides_per_curve = 16

const skin_corners = corners_of(skin)
const lip_corners = corners_of(lip)
const scrap_corners = corners_of(scrap)

pub fn covers(balloon: Balloon, place: Vector) -> Bool {
  if balloon.is_burst() { return encloses(scrap_corners, place) }
  encloses(skin_corners, place) or encloses(lip_corners, place)
}

// A line from inside a polygon crosses an odd number of its sides on the way out.
fn encloses(corners: [Vector], place: Vector) -> Bool {
  var is_inside = false
  for i, from in corners {
    to = corners[(i + 1) % corners.size]
    if (from.y > place.y) == (to.y > place.y) { continue }
    crossing = from.x + (to.x - from.x) * (place.y - from.y) / (to.y - from.y)
    if crossing > place.x { is_inside = not is_inside }
  }

  is_inside
}

// The path has one M, then only L, Q and C, and ends with Z.
fn corners_of(path: Str) -> List<Vector> {
  var corners = List<Vector>()
  curves = path[1..path.size - 1].replace("-", " -").replace("Q", "L").replace("C", "L")
  for curve in curves.split('L') {
    numbers = curve.words().list().map(word => word.to_float() else panic("it isn't a number"))
    points = numbers.chunks(2).map(pair => Vector { x: pair[0], y: pair[1] })
    if corners.last() is some(start) {
      controls = [start] + points
      for side in 1..sides_per_curve {
        corners.push(along_curve(controls, F64(side) / F64(sides_per_curve)))
      }
    }

    corners.push(points[points.size - 1])
  }

  corners
}

// The point that's some share of the way along a Bézier curve.
fn along_curve(controls: [Vector], share: F64) -> Vector {
  if controls.size == 1 { return controls[0] }
  along_curve(controls[..controls.size - 1], share) * (1.0 - share)
    + along_curve(controls[1..], share) * share
}

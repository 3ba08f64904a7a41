// The shreds of a burst, which start at the balloon's rim, and slow, fall and fade as they fly.
import ../bursts { Burst }
import ../picture { coordinates }
import ../rules/vector { Vector }

const shred_count = 13

// As with a balloon, these are drawn for a radius of 100.
const outlines: List<Text> = [
  "M-32-8L-5-20L10-8L35-15L20 12L-2 5L-18 20Z",
  "M-22-18Q12-25 28 10L8 2L0 20L-8-2Z",
  "M-30 5L-8-12L30-5L2 2L-5 15Z",
]

pub view Shreds(burst: Burst) {
  <g
    class="shreds"
    pointer-events="none"
    fill={burst.look.color}
    opacity={min(1.0, 2.0 - 2.0 * burst.progress).round_to(2)}
    transform="translate({coordinates(burst.middle)}) scale({(burst.radius / 100.0).round_to(3)})"
  >
    for i in 0..shred_count {
      <path class="shred" d={outlines[i % outlines.size]} transform={placement(i, burst.progress)}/>
    }
  </g>
}

// Each has its own heading, reach and spin, so that they don't make a neat ring.
fn placement(shred: Int, progress: F64) -> Text {
  degrees = F64(shred * 360 / shred_count + shred * 7 % 11)
  (reach, spin) = (F64(110 + shred * 5 % 7 * 30), F64(shred * 3 % 5 * 200 - 400))
  spread = 1.0 - (1.0 - progress) * (1.0 - progress) * (1.0 - progress)
  heading = Vector { x: degrees.to_radians().cos(), y: degrees.to_radians().sin() }
  place = heading * (75.0 + reach * spread) + Vector { y: 110.0 * progress * progress }
  "translate({coordinates(place)}) rotate({(degrees + 90.0 + spin * spread).round()})"
}

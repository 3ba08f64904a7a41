// A view of the room that shows where the weight goes. Each link is drawn as thick as it's taut.
import ../picture { coordinates, place_of }
import ../rules/loads
import ../rules/readings { grams_text, tenths_of }
import ../rules/room { Room }

// Links are sorted into bands of tension, so that each band can be one path. Band 0 is slack.
const grams_per_band = 0.4
const bands = 9

// A link with less pull than this holds up next to nothing.
const faintest_pull = 0.02

fn band_paths(room: Room) -> List<Text> {
  var paths = List.filled(bands, Text())
  for ribbon in room.tangle.ribbons {
    for along in 0..ribbon.links() {
      (a, b) = (room.joints[ribbon.joints[along]], room.joints[ribbon.joints[along + 1]])
      band =
        ((loads.tension(a, b) - faintest_pull) / grams_per_band).ceil().to_int_clamped(0, bands - 1)
      paths[band].add("M{coordinates(place_of(a))}L{coordinates(place_of(b))}")
    }
  }

  paths
}

pub view Links(room: Room) {
  for band, path in band_paths(room) key band {
    if band == 0 {
      <path class="slack" d={path}/>
    } else {
      <path
        class="taut"
        d={path}
        stroke-width={0.4 + F64(band) * 0.55}
        stroke="hsl({58 - band * 6} 100% 68%)"
      />
    }
  }
}

pub view Labels(room: Room) {
  for number, balloon in room.balloons key number {
    if tenths_of(balloon.carrying) == 0 { continue }
    <g class="load" transform="translate({coordinates(picture.balloon_place(room, number))})">
      <rect x="-17" y="-8" width="34" height="16" rx="8"/>
      <text y="3.6">{grams_text(balloon.carrying)}</text>
    </g>
  }
}

pub view Legend() {
  <p class="legend">
    <span class="key taut-key"></span>
    "Taut: thicker carries more"
    <span class="key slack-key"></span>
    "Slack: passes nothing on"
  </p>
}

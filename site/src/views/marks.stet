// The knots, and the marks that show what the guest is holding or about to touch.
import ../picture { coordinates, place_of }
import ../rules/room { Room }
import ../rules/tangle { Spot }
import ../tools { Tool }

pub view Knots(room: Room, knots: [Int]) {
  for joint in knots {
    <path
      class="knot"
      transform="translate({coordinates(place_of(room.joints[joint]))})"
      d="M0 0C-9-9-11 3 0 0C9-9 11 3 0 0M-4 6L0 0L4 6"
    />
  }
}

pub view Grip(room: Room) {
  if room.hand is :holding(joint, _) | :tying(joint, _) {
    <circle class="grip" r="4" transform="translate({coordinates(place_of(room.joints[joint]))})"/>
  }
}

pub view Target(room: Room, spot: Spot, tool: Tool) {
  <g class="target" transform="translate({coordinates(place_of(room.joint_at(spot)))})">
    <circle r="8"/>
    if tool == :snip { <path d="M-13 3L13-3"/> }
  </g>
}

// The grilles in the floor, and the air that rises from whichever is blowing.
import ../picture { floor_line }
import ../rules/room { Room }

pub view Vents(room: Room) {
  for i, vent in room.air.vents(room.width) key i {
    <g transform="translate({vent.x} {floor_line - 22.0})">
      <path class="grille" d="M-27-4H27L30 4H-30Z"/>
      <path class="slots" d="M-23 0H25"/>
      <path
        class="draft"
        opacity={(max(0.0, vent.breath) * 0.4).round_to(2)}
        stroke-dashoffset={(room.air.seconds * -36.0).round_to(1)}
        d="M-15-6q-7-22-2-44t-7-50M0-6q6-26 0-56t2-62M15-6q8-18 3-38t8-48"
      />
    </g>
  }
}

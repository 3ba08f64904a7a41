// The ballroom, and all that's in it.
import ../night
import ../picture
import ./balloons

pub view Stage() {
  <div class="stage">
    <svg
      id="room"
      viewBox="0 0 {night.room.width} {picture.height}"
      role="img"
      aria-label="The ballroom"
    >
      <defs><balloons.Shading/></defs>
      <balloons.Reflections room={night.room}/>
      <balloons.Ribbons room={night.room}/>
      <balloons.Balloons room={night.room}/>
    </svg>
  </div>
}

// The ballroom, and all that's in it.
import ../night
import ../picture
import ./balloons
import ./ballroom { Ballroom }

pub view Stage() {
  live width = night.room.width
  live view_box = "0 0 {@width} {picture.height}"

  <div class="stage">
    <svg viewBox={@view_box} aria-hidden="true"><Ballroom width={@width}/></svg>
    <svg id="room" viewBox={@view_box} role="img" aria-label="The ballroom">
      <defs><balloons.Shading/></defs>
      <balloons.Reflections room={night.room}/>
      <balloons.Ribbons room={night.room}/>
      <balloons.Balloons room={night.room}/>
    </svg>
  </div>
}

// The ballroom, and all that's in it.
import ../bursts
import ../commands
import ../cursor
import ../night
import ../picture
import ../pointer
import ../rules/readings
import ../tools
import ../visit
import ./badges { Badges }
import ./balloons
import ./ballroom { Ballroom }
import ./marks
import ./mirror_ball { MirrorBall }
import ./shreds { Shreds }
import ./strain
import ./tank { Tank }
import ./vents { Vents }

pub view Stage() {
  live width = night.room.width
  live daylight = night.room.clock.daylight().round_to(2)
  live fullness = night.room.tank_fullness()
  live view_box = "0 0 {@width} {picture.height}"

  <div class="stage">
    <svg
      viewBox={@view_box}
      aria-hidden="true"
      class="backdrop"
      class.dimmed={commands.shows_loads}
    >
      <Ballroom width={@width} daylight={@daylight}/>
      <Tank x={@width * 0.485} fullness={@fullness}/>
    </svg>
    <svg
      id="room"
      viewBox={@view_box}
      role="application"
      tabindex="0"
      aria-label="The ballroom. The arrow keys choose a place on a ribbon, and Enter uses the tool. Space takes hold, and Shift with an arrow bats or leads."
      class="with-{tools.tool.name}"
      class.on-target={pointer.is_on_target}
      class.holding={tools.is_holding}
      on.keydown={commands.press_in_room(event)}
      on.blur={commands.show_cursor(false)}
      on.pointerdown={pointer.down(event)}
      on.pointermove={pointer.move(event)}
      on.pointerup={pointer.up(event)}
      on.pointerleave={pointer.leave()}
      on.pointercancel={pointer.cancel()}
    >
      <Contents/>
    </svg>
    if commands.shows_loads { <strain.Legend/> }
    if night.room.clock.is_morning() { <Morning/> }
  </div>
}

// Everything that moves, from the back to the front.
view Contents() {
  live knots = night.room.tangle.knots()
  live target = if commands.shows_cursor { cursor.spot } else { pointer.spot }

  <defs><balloons.Shading/></defs>
  <MirrorBall room={night.room}/>
  <Vents room={night.room}/>
  <balloons.Reflections room={night.room}/>
  if commands.shows_loads {
    <strain.Links room={night.room}/>
  } else {
    <balloons.Ribbons room={night.room}/>
  }
  <g><marks.Knots room={night.room} knots={@knots}/></g>
  <Badges room={night.room}/>
  <balloons.Balloons room={night.room}/>
  for burst in bursts.in_the_air { <Shreds burst={burst}/> }
  if commands.shows_loads { <strain.Labels room={night.room}/> }
  <marks.Grip room={night.room}/>
  if @target is some(spot) {
    <marks.Target room={night.room} spot={spot} tool={tools.tool}/>
  }
}

view Morning() {
  <section class="morning" aria-label="Morning">
    <h2>"Six o’clock"</h2>
    <p>"The sun is up, and the cleaners are at the door."</p>
    <p class="tally">{readings.tally_text(night.room)}</p>
    <button class="primary" on.click={visit.start_over()}>"Go back to midnight"</button>
  </section>
}

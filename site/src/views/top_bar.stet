// The title, the time, and the controls for the night as a whole.
import icons { Icon }
import ../commands
import ../night
import ../sound
import ../tools
import ../visit

pub view TopBar() {
  <header>
    <h1>"Balloons After the Party"</h1>
    <time>{night.room.clock.reading()}</time>
    <div class="controls">
      <Control label="Doze an hour" disabled={not night.can_doze} on.click={night.doze()}>
        <Icon name={icons.moon}/>
      </Control>
      <Control
        label="Vents"
        aria-pressed={night.room.air.is_moving}
        on.click={night.switch_vents()}
      >
        <Icon name={icons.wind}/>
      </Control>
      <Control
        label="Show loads"
        aria-pressed={commands.shows_loads}
        on.click={commands.switch_loads()}
      >
        <Icon name={icons.weight}/>
      </Control>
      <Control label="Sound" aria-pressed={sound.is_on} on.click={sound.switch()}>
        if sound.is_on { <Icon name={icons.volume_2}/> } else { <Icon name={icons.volume_x}/> }
      </Control>
      <Control label="Undo" disabled={not night.can_undo} on.click={tools.undo()}>
        <Icon name={icons.undo_2}/>
      </Control>
      <Control label="Redo" disabled={not night.can_redo} on.click={tools.redo()}>
        <Icon name={icons.redo_2}/>
      </Control>
      <Control label="Start over" on.click={visit.start_over()}>
        <Icon name={icons.rotate_ccw}/>
      </Control>
      <Control label="How to play" on.click={commands.show_help(true)}>
        <Icon name={icons.circle_question_mark}/>
      </Control>
    </div>
  </header>
}

// On a narrow screen only the icon shows.
view Control(label: Str, children: view(), ...button) {
  <button class="ghost small" aria-label={label} data-tip={label} ...>
    children()
    <span>{label}</span>
  </button>
}

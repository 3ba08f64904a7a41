// The title, the time, and the controls for the night as a whole.
import icons { Icon }
import ../night

pub view TopBar() {
  live clock = night.room.clock

  <header>
    <h1>"Balloons After the Party"</h1>
    <time>{@clock.reading()}</time>
    <div class="controls">
      <Control
        label="Doze an hour"
        disabled={@clock.is_dozing() or @clock.is_morning()}
        on.click={night.doze()}
      >
        <Icon name={icons.moon}/>
      </Control>
      <Control
        label="Vents"
        aria-pressed={night.room.air.is_moving}
        on.click={night.switch_vents()}
      >
        <Icon name={icons.wind}/>
      </Control>
      <Control label="Start over" on.click={night.start_over()}>
        <Icon name={icons.rotate_ccw}/>
      </Control>
    </div>
  </header>
}

// On a narrow screen only the icon shows.
view Control(label: Str, children: view(), ...button) {
  <button class="ghost small" aria-label={label} data-tip={label} ...>
    children()
    <span>{label}</span>
  </button>
}

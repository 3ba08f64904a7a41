// Everything that can be done from the keyboard.
import widgets/shortcuts { Command }
import ./cursor
import ./night
import ./rules/helium { Setting }
import ./rules/vector { Vector }
import ./tools { Tool }

pub type Shortcut = choose(Tool) | set(Setting) | undo | redo | doze | vents | loads | help | let_go
pub type Move = across(Int) | along(Int) | use_tool | hold | push(Vector)

pub const everywhere: List<Command<Shortcut>> = [
  Command { id: :choose(:bat), label: "Bat", keys: "1" },
  Command { id: :choose(:tie), label: "Tie", keys: "2" },
  Command { id: :choose(:snip), label: "Snip", keys: "3" },
  Command { id: :choose(:badge), label: "Badge", keys: "4" },
  Command { id: :choose(:helium), label: "Helium", keys: "5" },
  Command { id: :set(:fill), label: "Helium: Fill", keys: "f" },
  Command { id: :set(:let_out), label: "Helium: Let out", keys: "o" },
  Command { id: :let_go, label: "Let go", keys: "escape" },
  Command { id: :undo, label: "Undo", keys: "mod+z" },
  Command { id: :redo, label: "Redo", keys: "mod+shift+z" },
  Command { id: :doze, label: "Doze an hour", keys: "d" },
  Command { id: :vents, label: "Vents", keys: "v" },
  Command { id: :loads, label: "Show loads", keys: "l" },
  Command { id: :help, label: "How to play", keys: "?" },
]

pub const in_the_room: List<Command<Move>> = [
  Command { id: :across(-1), label: "Previous ribbon", keys: "left" },
  Command { id: :across(1), label: "Next ribbon", keys: "right" },
  Command { id: :along(-1), label: "Up the ribbon", keys: "up" },
  Command { id: :along(1), label: "Down the ribbon", keys: "down" },
  Command { id: :along(1000), label: "To its end", keys: "end" },
  Command { id: :use_tool, label: "Use the tool there", keys: "enter" },
  Command { id: :hold, label: "Take hold, or let go", keys: "space" },
  Command { id: :push(Vector { x: -1.0 }), label: "Bat or lead left", keys: "shift+left" },
  Command { id: :push(Vector { x: 1.0 }), label: "Bat or lead right", keys: "shift+right" },
  Command { id: :push(Vector { y: 1.0 }), label: "Bat or lead up", keys: "shift+up" },
  Command { id: :push(Vector { y: -1.0 }), label: "Bat or lead down", keys: "shift+down" },
]

// How many centimeters one press leads a ribbon.
const stride = 20.0

var page_listener = shortcuts.Listener()
var room_listener = shortcuts.Listener()

pub var is_helping = false
pub var shows_loads = false

// The cursor is drawn only for someone who's steering it with the keys.
pub var shows_cursor = false

pub fn show_help(is_shown: Bool) { @is_helping = is_shown }

pub fn switch_loads() { @shows_loads = not @shows_loads }

pub fn show_cursor(is_shown: Bool) { @shows_cursor = is_shown }

pub fn press(event: KeyEvent) {
  shortcut = @page_listener.press(event, everywhere) else return
  match shortcut {
    :choose(tool) => tools.choose(tool)
    :set(setting) => tools.choose_setting(setting)
    :let_go => tools.let_go()
    :undo => tools.undo()
    :redo => tools.redo()
    :doze => night.doze()
    :vents => night.switch_vents()
    :loads => switch_loads()
    :help => show_help(true)
  }
}

pub fn press_in_room(event: KeyEvent) {
  move = @room_listener.press(event, in_the_room) else return
  @shows_cursor = true
  match move {
    :across(steps) => cursor.step_across(steps)
    :along(links) => cursor.slide(links)
    :use_tool => if not event.repeat { use_tool() }
    :hold => if not event.repeat { switch_hold() }
    :push(way) => if tools.is_holding {
      tools.lead_by(way * stride)
    } else if not event.repeat {
      bat(way)
    }
  }
}

fn use_tool() {
  if tools.tool == :bat { bat(Vector { y: 1.0 }) } else { tools.use_on(cursor.spot) }
}

// Taps the balloon whose ribbon the cursor is on, from the side that sends it this way.
fn bat(way: Vector) {
  if night.room.balloons.get(cursor.spot.ribbon) is some(balloon) {
    tools.tap(cursor.spot.ribbon, balloon.body.position - way * balloon.radius())
  } else {
    tools.say("An offcut has no balloon to bat.")
  }
}

// As with the pointer, only the bat and the tie tool can have a ribbon in hand.
fn switch_hold() {
  if tools.is_holding {
    tools.let_go()
  } else {
    if tools.tool != :tie { tools.choose(:bat) }
    tools.use_on(cursor.spot)
  }
}

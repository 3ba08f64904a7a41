// The name badges that hang in the room, and the tray where the next one is written.
import unicode
import ../picture { coordinates, groundedness }
import ../rules/badge { Stock, longest_name }
import ../rules/room { Room }
import ../tray

pub view Badges(room: Room) {
  for number, badge in room.badges key number {
    joint = room.joints[badge.joint]
    middle = picture.badge_place(room, number)

    // A badge swings back as it's towed, and lies flat on the floor.
    swing = (joint.velocity.x * 0.12).clamp(-30.0, 30.0) - 9.0 * groundedness(joint)
    flatness = 1.0 - 0.3 * groundedness(joint)
    <path class="thread" d="M{coordinates(picture.place_of(joint))}L{coordinates(middle)}"/>
    <g
      class="name-badge stock-{badge.stock.name}"
      transform="translate({coordinates(middle)}) scale(1 {flatness.round_to(2)}) rotate({swing.round()})"
    >
      <rect class="face" x="-19" y="-10" width="38" height="20" rx="2.5"/>
      <path class="band" d="M-17-6.2H17"/>
      <Name name={badge.name}/>
    </g>
  }
}

// Fonts differ, so the browser is told to fit a name to the width that's been guessed for it.
view Name(name: Str) {
  ems = name.chars.list().sum(ems_across)
  size = min(10.5, 34.0 / ems)

  <text y="6" font-size={size} textLength={ems * size} lengthAdjust="spacingAndGlyphs">{name}</text>
}

fn ems_across(letter: Char) -> F64 {
  match letter {
    'f' | 'i' | 'j' | 'l' | 'r' | 't' | 'I' | ' ' | '.' | '-' => 0.33
    'm' | 'w' | 'M' | 'W' => 0.85
    _ if unicode.is_upper(letter) => 0.7
    else => 0.52 * F64(unicode.char_width(letter))
  }
}

pub view Tray() {
  <div class="tray">
    <input
      aria-label="Name on the badge"
      placeholder={tray.next_guest}
      maxlength={longest_name}
      autocomplete="off"
      value={tray.name}
      on.input={tray.write(value)}
    />
    <div class="segmented" role="group" aria-label="Kind of badge">
      for stock in Stock.all {
        <button aria-pressed={tray.stock == stock} on.click={tray.choose(stock)}>
          "{stock.label} {stock.grams}\u{a0}g"
        </button>
      }
    </div>
  </div>
}

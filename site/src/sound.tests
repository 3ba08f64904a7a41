import test_tabs { BrowserTab, css, wait }
import ./helpers { below, click_at, middle_of, open_still_room, point, press_all, tap_at }
import ./rules/vector { Vector }

// A browser holds back the tones that it's given until it allows sound, and then plays them all.
type FakeSpeakers { is_allowed: Bool = true, held: List<Tone> = [], heard: List<Tone> = [] }

FakeSpeakers is Speakers {
  fn start(edit self, tone: Tone) {
    @held.push(tone)
    if @is_allowed { @heard.append(replace(edit @held, [])) }
  }

  fn are_awake(self) -> Bool { @is_allowed and not @heard.is_empty() }

  fn wake(self) -> Speakers.wake {
    if @is_allowed { :awake } else { :timed_out }
  }
}

with test_tabs, Speakers = FakeSpeakers {}

// The sounds that these tones make up, each known by the length of its first one.
fn sounds(tones: [Tone]) -> List<Text> {
  tones.filter(tone => tone.after == 0.0).map(tone => name_of(tone.seconds))
}

fn name_of(seconds: F64) -> Text {
  for (length, name) in [
    (0.16, "bop"), (0.03, "snip"), (0.12, "squeak"), (0.3, "clink"), (0.9, "chime"), (0.5, "hiss"),
    (0.1, "pop"),
  ] {
    if seconds == length { return name }
  }

  panic("no sound is that long")
}

fn use(tab: BrowserTab, tool: Str, places: [Vector]) {
  tab.click(tool)
  for place in places { click_at(tab, place) }
}

test "a bat, a snip, a tie and a badge are each heard, unless the sound is off" {
  tab = open_still_room()
  is_wanted = each(true, false)
  if not is_wanted { tab.click("Sound") }
  use(tab, "Bat", [middle_of(tab, "Sage")])
  use(tab, "Snip", [below(tab, "Lemon", 200.0)])
  use(tab, "Tie", [middle_of(tab, "Cherry"), middle_of(tab, "Lime")])
  use(tab, "Badge", [middle_of(tab, "Sky")])
  expect sounds(Speakers.heard).join(" ") == if is_wanted { "bop snip squeak clink" } else { "" }
}

// The swipe goes through Cherry in three moves, and downward, away from the mirror ball.
test "a swipe and a feat are each heard once, unless the sound is off" {
  tab = open_still_room()
  is_wanted = each(true, false)
  if not is_wanted { tab.click("Sound") }
  cherry = middle_of(tab, "Cherry")
  point(tab, cherry + Vector { y: 60.0 })
  tab.pointer_down()
  for y in [15.0, 0.0, -15.0] { point(tab, cherry + Vector { y }) }
  tab.pointer_up()
  wait(500ms)
  expect middle_of(tab, "Cherry").y < cherry.y - 30.0
  expect sounds(Speakers.heard).join(" ") == if is_wanted { "bop" } else { "" }

  use(tab, "Tie", [middle_of(tab, "Lilac"), middle_of(tab, "Lime")])
  wait(3s)
  expect tab.texts(css("li.done")) == ["Mix the two parties (done)"]
  expect sounds(Speakers.heard).join(" ") == if is_wanted { "bop squeak chime" } else { "" }
}

test "a puff hisses and a burst pops, unless the sound is off, and a refusal is silent" {
  tab = open_still_room()
  is_wanted = each(true, false)
  if not is_wanted { tab.click("Sound") }
  point(tab, middle_of(tab, "Lemon"))
  press_all(tab, "f enter o enter f enter enter enter o enter")
  expect sounds(Speakers.heard).join(" ") == if is_wanted { "hiss hiss hiss pop" } else { "" }
}

test "a puff that earns a feat is heard as well as the chime, and a tap on a scrap isn't" {
  tab = open_still_room()
  point(tab, middle_of(tab, "Lilac"))
  press_all(tab, "o enter f enter")
  expect sounds(Speakers.heard) == ["hiss", "hiss", "chime"]
  point(tab, middle_of(tab, "Lemon"))
  press_all(tab, "enter enter 1 enter")
  expect sounds(Speakers.heard)[3..] == ["hiss", "pop"]
}

// Cherry is batted away from the mirror ball, which would earn a chime.
test "a bat that's a visit's first touch isn't heard with the snip after it" {
  Speakers.is_allowed = false
  tab = open_still_room()
  tap_at(tab, middle_of(tab, "Cherry") - Vector { x: 20.0 })
  Speakers.is_allowed = true
  wait(3s)
  tab.click("Snip")
  tap_at(tab, below(tab, "Sky", 150.0))
  expect sounds(Speakers.heard) == ["snip"]
}

test "no sound from before the browser allows any is heard later, however soon the next comes" {
  Speakers.is_allowed = false
  tab = open_still_room()
  match each(0..4) {
    0 => for name in ["Sage", "Lime"] { tap_at(tab, middle_of(tab, name)) }
    1 => use(tab, "Snip", [below(tab, "Lemon", 200.0)])
    2 => use(tab, "Badge", [middle_of(tab, "Cherry")])
    else => use(tab, "Tie", [middle_of(tab, "Lilac"), middle_of(tab, "Cherry")])
  }

  wait(each(100ms, 2s))
  Speakers.is_allowed = true
  use(tab, "Badge", [middle_of(tab, "Sky")])
  expect sounds(Speakers.heard) == ["clink"] and Speakers.held.is_empty()
}

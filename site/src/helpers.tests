// What the tests of the page have in common.
import test_tabs { BoundingBox, BrowserTab, css, open_blank_tab, wait }
import ./picture
import ./rules/kept
import ./rules/room { Room }
import ./rules/vector { Vector }

// Every test opens the page through this. `stored` is what the browser has kept, under each key,
// and a low `frame_rate` makes a long wait quicker.
pub fn open_page(
  width: Int = 1280,
  height: Int = 800,
  has_touch: Bool = false,
  wants_less_motion: Bool = false,
  stored: [(Text, Text)] = [],
  is_storage_full: Bool = false,
  frame_rate: Int? = none,
) -> BrowserTab {
  tab = open_blank_tab()
  if has_touch { tab.add_touch_screen() }
  if wants_less_motion { tab.set_reduced_motion(true) }
  for (name, text) in stored { tab.store(:local, name, text) }
  if is_storage_full { tab.set_storage_full(true) }
  tab.resize(width, height)
  tab.visit("/")
  if frame_rate is some(rate) { tab.set_frame_rate(rate) }
  tab
}

// Opens the page with the vents off, so that everything stays where the test found it.
pub fn open_still_room(
  width: Int = 1280,
  height: Int = 800,
  has_touch: Bool = false,
) -> BrowserTab {
  tab = open_page(width, height, has_touch, frame_rate: 10)
  tab.click("Vents")
  wait(1s)
  tab
}

// What the browser has stored, if it has kept this room.
pub fn keeping(room: Room) -> List<(Text, Text)> { [("room", kept.text_of(room))] }

// Where a shape is drawn, in the room's terms.
pub fn place_drawn(tab: BrowserTab, selector: Str) -> Vector {
  transform = tab.attribute(css(selector), "transform") else panic("it has no transform")
  picture.flipped(translation(transform))
}

// The transform begins "translate(X Y)".
pub fn translation(transform: Str) -> Vector {
  (inside, _) = (transform.strip_prefix("translate(") else "").cut(')')
  numbers = inside.words().list().filter_map(word => word.to_float())
  Vector { x: numbers[0], y: numbers[1] }
}

pub fn middle_of(tab: BrowserTab, name: Str) -> Vector {
  place_drawn(tab, ".balloon[data-name={name}]")
}

pub fn doze(tab: BrowserTab, hours: Int) {
  for _ in 0..hours {
    tab.click("Doze an hour")
    wait(5200ms)
  }
}

pub const ballroom = css("#room")

// Points at a place in the room.
pub fn point(tab: BrowserTab, place: Vector) {
  drawn = picture.flipped(place)
  tab.point_at(ballroom, drawn.x, drawn.y)
}

pub fn click_at(tab: BrowserTab, place: Vector) {
  point(tab, place)
  tab.pointer_down()
  tab.pointer_up()
}

pub fn tap_at(tab: BrowserTab, place: Vector) {
  drawn = picture.flipped(place)
  tab.finger_down(ballroom, drawn.x, drawn.y)
  tab.finger_up()
}

// The place at some height on a ribbon that hangs straight down.
pub fn below(tab: BrowserTab, name: Str, height: F64) -> Vector {
  Vector { x: middle_of(tab, name).x, y: height }
}

pub fn status(tab: BrowserTab) -> Text {
  tab.texts(css("[aria-label=Tools] [role=status]")).join("")
}

pub fn heading(tab: BrowserTab) -> Text { tab.texts(css(".readout h2")).join("") }

pub fn figures(tab: BrowserTab) -> List<Text> { tab.texts(css(".readout dd")) }

// The readout's first figure, with its label.
pub fn lift(tab: BrowserTab) -> Text { tab.texts(css(".readout dl > :first-child > *")).join(" ") }

pub fn flight(tab: BrowserTab) -> Text { tab.texts(css(".flight")).join("") }

// The Helium tool has to be the chosen one.
pub fn tank(tab: BrowserTab) -> Text { tab.texts(css(".tank-figure strong")).join("") }

// Uses the Helium tool on a balloon, with "Fill" or "Let out".
pub fn give_puff(tab: BrowserTab, setting: Str, name: Str, times: Int = 1) {
  tab.click("Helium")
  tab.click(setting)
  for _ in 0..times { click_at(tab, middle_of(tab, name)) }
}

// Fills each balloon so many times, by the keys, which find one wherever it has got to.
pub fn fill_each(tab: BrowserTab, fills: [(Str, Int)]) {
  press_all(tab, "f")
  for (name, puffs) in fills {
    go_to(tab, name)
    for _ in 0..puffs { press_all(tab, "enter") }
  }
}

pub fn go_to(tab: BrowserTab, name: Str) {
  while not heading(tab).starts_with(name) { press_all(tab, "right") }
}

pub fn names(tab: BrowserTab) -> List<Text> { tab.texts(css(".name-badge")) }

pub fn press_all(tab: BrowserTab, keys: Str) {
  for key in keys.words() { tab.press_in(ballroom, key) }
}

// Whether the middle of each shape that matches is in the room.
pub fn are_in_the_room(tab: BrowserTab, selector: Str) -> Bool {
  walls = tab.bounding_box(ballroom)
  tab.bounding_boxes(css(selector)).all(
    box => is_inside(
      BoundingBox {
        x: box.x + box.width / 2.0,
        y: box.y + box.height / 2.0,
        width: 0.0,
        height: 0.0,
      },
      walls,
    )
  )
}

// Whether all of each element that matches is in a window of this size.
pub fn are_in_sight(tab: BrowserTab, selector: Str, width: F64, height: F64) -> Bool {
  window = BoundingBox { x: 0.0, y: 0.0, width, height }
  tab.bounding_boxes(css(selector)).all(box => is_inside(box, window))
}

// Whether any toast covers part of an element that matches.
pub fn do_toasts_cover(tab: BrowserTab, selector: Str) -> Bool {
  boxes = tab.bounding_boxes(css(selector))
  tab.bounding_boxes(css(".toast")).any(toast => boxes.any(box => box.overlaps(toast)))
}

pub fn is_inside(box: BoundingBox, outer: BoundingBox) -> Bool {
  outer.x <= box.x
    and box.x + box.width <= outer.x + outer.width
    and outer.y <= box.y
    and box.y + box.height <= outer.y + outer.height
}

pub fn ribbons(tab: BrowserTab) -> Int { tab.count(css(".ribbon")) }

pub fn time(tab: BrowserTab) -> Text { tab.texts(css("time")).join("") }

pub fn score(tab: BrowserTab) -> List<Text> { tab.texts(css("[aria-label='Dance card'] small")) }

pub fn snip_sky(tab: BrowserTab) {
  tab.click("Snip")
  click_at(tab, below(tab, "Sky", 150.0))
  expect status(tab) == "Snipped 35 links into 10 and 25."
}

pub fn hang_on_sky(tab: BrowserTab, name: Str) {
  tab.click("Badge")
  tab.type("Name on the badge", name)
  click_at(tab, middle_of(tab, "Sky"))
}

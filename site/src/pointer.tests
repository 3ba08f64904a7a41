// What a press, a drag or a swipe does. What the pointer picks is in picking.tests.
import test_tabs { BrowserTab, css, wait }
import ./helpers {
  ballroom, below, click_at, heading, middle_of, open_still_room, place_drawn, point, ribbons,
  status, tap_at,
}

with test_tabs

test "a tap sends a balloon up and away from the pointer" {
  tab = open_still_room()
  before = middle_of(tab, "Cherry")
  click_at(tab, before + Vector { x: 12.0, y: -10.0 })
  wait(1s)
  expect middle_of(tab, "Cherry").y > before.y + 50.0
  expect middle_of(tab, "Cherry").x < before.x - 30.0
}

test "a swipe carries a balloon along, and passing over it with no press doesn't" {
  tab = open_still_room()
  before = middle_of(tab, "Sky")
  (left, right) = (before - Vector { x: 45.0 }, before + Vector { x: 20.0 })
  point(tab, right)
  point(tab, left)
  wait(1s)
  expect middle_of(tab, "Sky").distance_to(before) < 3.0
  point(tab, left)
  tab.pointer_down()
  point(tab, right)
  tab.pointer_up()
  wait(500ms)
  expect middle_of(tab, "Sky").x > before.x + 50.0
}

// Lemon's neck is at 335 cm, and 38 cm below its middle, so it's held by nine links.
test "a balloon is pulled down by its ribbon, and goes back up when that's let go" {
  tab = open_still_room()
  point(tab, below(tab, "Lemon", 245.0))
  tab.pointer_down()
  point(tab, below(tab, "Lemon", 50.0))
  wait(6s)
  expect middle_of(tab, "Lemon").y.is_near(50.0 + 90.0 + 38.0, 3.0)
  tab.pointer_up()
  wait(6s)
  expect middle_of(tab, "Lemon").y > 350.0
}

// Cherry's neck is at 160 cm, so a cut at 100 cm is six links down.
test "a snip leaves two ribbons, says their lengths, and frees the balloon" {
  tab = open_still_room()
  tab.click("Snip")
  click_at(tab, below(tab, "Cherry", 100.0))
  expect status(tab) == "Snipped 30 links into 6 and 24."
  expect ribbons(tab) == 13
  wait(7s)
  expect middle_of(tab, "Cherry").y > 360.0 and status(tab) == tools.Tool.snip.hint
}

test "dragging one ribbon onto another ties them, and the scissors untie them" {
  tab = open_still_room()
  knots = tab.count(css(".knot"))
  tab.click("Tie")
  point(tab, below(tab, "Cherry", 120.0))
  tab.pointer_down()
  point(tab, below(tab, "Sky", 120.0))
  tab.pointer_up()
  expect status(tab) == "Tied to Sky’s ribbon."
  wait(500ms)
  expect tab.count(css(".knot")) == knots + 1 and tab.count(css(".grip")) == 0
  tab.click("Snip")
  click_at(tab, place_drawn(tab, ".knot:last-of-type"))
  expect status(tab) == "Untied Cherry’s ribbon."
  expect tab.count(css(".knot")) == knots and ribbons(tab) == 12
}

test "tapping two balloons ties their ends, though they're far apart" {
  tab = open_still_room()
  knots = tab.count(css(".knot"))
  tab.click("Tie")
  for name in ["Pearl", "Lemon"] { tap_at(tab, middle_of(tab, name)) }
  click_at(tab, middle_of(tab, "Tangerine"))
  expect status(tab) == "One moment. That knot isn’t finished."
  wait(2s)
  expect tab.count(css(".knot")) == knots + 1
}

test "a tie is given up on thin air, on the same balloon, or for another tool" {
  tab = open_still_room()
  knots = tab.count(css(".knot"))
  tab.click("Tie")
  click_at(tab, middle_of(tab, "Sky"))
  expect status(tab) == "You have Sky’s ribbon. Now pick another ribbon."
  expect tab.count(css(".grip")) == 1
  match each(0..3) {
    0 => click_at(tab, below(tab, "Lime", 280.0))
    1 => click_at(tab, middle_of(tab, "Sky"))
    else => tab.click("Bat")
  }

  expect tab.count(css(".grip")) == 0 and not status(tab).starts_with("You have")
  wait(1s)
  expect tab.count(css(".knot")) == knots
}

test "a second finger doesn't take the ribbon, and an interrupted touch drops it" {
  tab = open_still_room()
  place = flipped(below(tab, "Sky", 150.0))
  tab.finger_down(ballroom, place.x, place.y)
  tab.finger_down(ballroom, 100.0, 100.0, finger: 2)
  tab.finger_move(ballroom, 120.0, 100.0, finger: 2)
  tab.finger_up(finger: 2)
  wait(500ms)
  expect place_drawn(tab, ".grip").distance_to(flipped(place)) < 8.0
  tab.cancel_touch()
  expect tab.count(css(".grip")) == 0
}

test "a right click hangs no badge, where a left one does" {
  tab = open_still_room()
  tab.click("Badge")
  tab.right_click(css(".balloon[data-name=Cherry]"))
  expect tab.count(css(".name-badge")) == 2
  tab.click(css(".balloon[data-name=Cherry]"))
  expect tab.count(css(".name-badge")) == 3
}

test "a finger that has lifted leaves no mark behind" {
  tab = open_still_room()
  tab.click("Badge")
  place = flipped(middle_of(tab, "Sky"))
  tab.finger_down(ballroom, place.x, place.y)
  expect tab.count(css(".target")) == 1
  tab.finger_up()
  expect tab.count(css(".target")) == 0
}

test "a ribbon that's led through other things bats none of them, and keeps the readout" {
  tab = open_still_room()
  cherry = middle_of(tab, "Cherry")
  point(tab, below(tab, "Sky", 190.0))
  tab.pointer_down()
  for place in [below(tab, "Cherry", 100.0), cherry] {
    point(tab, place)
    expect heading(tab).starts_with("Sky ") and tab.count(css(".target")) == 0
  }

  tab.pointer_up()
  wait(500ms)
  expect middle_of(tab, "Cherry").distance_to(cherry) < 3.0
}

test "a click that slips a little still leaves the ribbon in hand for tying" {
  tab = open_still_room()
  tab.click("Tie")
  point(tab, below(tab, "Sky", 150.0))
  tab.pointer_down()
  point(tab, below(tab, "Sky", 142.0))
  tab.pointer_up()
  expect tab.count(css(".grip")) == 1 and status(tab).starts_with("You have Sky’s ribbon.")
}

// Swipes up through the right of Lime, which is clear of its ribbon, and returns how far it rose.
fn swipe_up_through_lime(tab: BrowserTab, taking: Duration) -> F64 {
  before = middle_of(tab, "Lime")
  point(tab, before + Vector { x: 18.0, y: -45.0 })
  tab.pointer_down()
  wait(taking)
  point(tab, before + Vector { x: 18.0, y: 15.0 })
  tab.pointer_up()
  wait(500ms)
  middle_of(tab, "Lime").y - before.y
}

test "a swipe upward lifts a balloon, but not if it's slow or made with another tool" {
  tab = open_still_room()
  expect swipe_up_through_lime(tab, 1s).abs() < 2.0
  tab.click("Snip")
  expect swipe_up_through_lime(tab, 100ms).abs() < 2.0
  tab.click("Bat")
  expect swipe_up_through_lime(tab, 100ms) > 50.0
}

test "another finger can play after a touch has been interrupted" {
  tab = open_still_room()
  place = flipped(below(tab, "Sky", 150.0))
  tab.finger_down(ballroom, 500.0, 200.0)
  tab.cancel_touch()
  tab.finger_down(ballroom, place.x, place.y, finger: 2)
  expect tab.count(css(".grip")) == 1
}

test "the mark follows the pointer once that moves, and goes when the keys leave the room" {
  tab = open_still_room()
  tab.press_in(ballroom, "down")
  expect place_drawn(tab, ".target").distance_to(below(tab, "Cherry", 100.0)) < 3.0
  match each(0..2) {
    0 => point(tab, below(tab, "Lime", 280.0))
    else => tab.focus("Tie")
  }

  expect tab.count(css(".target")) == 0
}

test "a ribbon is dropped when the window loses the focus" {
  tab = open_still_room()
  point(tab, below(tab, "Sky", 150.0))
  tab.pointer_down()
  expect tab.count(css(".grip")) == 1
  tab.hide()
  tab.show()
  expect tab.count(css(".grip")) == 0
}

test "a ribbon that's dragged out of the room stays in hand at its edge, until it's let go" {
  tab = open_still_room()
  point(tab, below(tab, "Sky", 150.0))
  tab.pointer_down()
  point(tab, Vector { x: 500.0, y: -100.0 })
  wait(1s)
  expect place_drawn(tab, ".grip").distance_to(Vector { x: 500.0 }) < 15.0
  tab.pointer_up()
  expect tab.count(css(".grip")) == 0 and tab.count(css(".target")) == 0
}

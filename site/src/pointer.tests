import random
import test_tabs { BrowserTab, becomes_true, css, wait }
import ./helpers {
  ballroom, below, click_at, give_puff, heading, keeping, lift, middle_of, open_page,
  open_still_room, place_drawn, point, press_all, ribbons, status, tank, tap_at,
}
import ./picture
import ./rules/aftermath
import ./rules/balloon { Look }
import ./rules/helpers as rule_helpers { burst }
import ./rules/room { Room }
import ./rules/play

with test_tabs

test "a tap sends a balloon up and away from the pointer" {
  tab = open_still_room()
  before = middle_of(tab, "Cherry")
  click_at(tab, before + Vector { x: 12.0, y: -10.0 })
  wait(1s)
  expect middle_of(tab, "Cherry").y > before.y + 50.0
  expect middle_of(tab, "Cherry").x < before.x - 30.0
}

test "a swipe carries a balloon along, and passing over it with no press doesn't" {
  tab = open_still_room()
  before = middle_of(tab, "Sky")
  (left, right) = (before - Vector { x: 45.0 }, before + Vector { x: 20.0 })
  point(tab, right)
  point(tab, left)
  wait(1s)
  expect middle_of(tab, "Sky").distance_to(before) < 3.0
  point(tab, left)
  tab.pointer_down()
  point(tab, right)
  tab.pointer_up()
  wait(500ms)
  expect middle_of(tab, "Sky").x > before.x + 50.0
}

// Lemon's neck is at 335 cm, and 38 cm below its middle, so it's held by nine links.
test "a balloon is pulled down by its ribbon, and goes back up when that's let go" {
  tab = open_still_room()
  point(tab, below(tab, "Lemon", 245.0))
  tab.pointer_down()
  point(tab, below(tab, "Lemon", 50.0))
  wait(6s)
  expect middle_of(tab, "Lemon").y.is_near(50.0 + 90.0 + 38.0, 3.0)
  tab.pointer_up()
  wait(6s)
  expect middle_of(tab, "Lemon").y > 350.0
}

// Cherry's neck is at 160 cm, so a cut at 100 cm is six links down.
test "a snip leaves two ribbons, says their lengths, and frees the balloon" {
  tab = open_still_room()
  tab.click("Snip")
  click_at(tab, below(tab, "Cherry", 100.0))
  expect status(tab) == "Snipped 30 links into 6 and 24."
  expect ribbons(tab) == 13
  wait(7s)
  expect middle_of(tab, "Cherry").y > 360.0 and status(tab) == tools.Tool.snip.hint
}

test "the scissors do nothing to a balloon or to thin air" {
  tab = open_still_room()
  tab.click("Snip")
  click_at(tab, below(tab, "Lime", 250.0))
  click_at(tab, middle_of(tab, "Lime"))
  expect status(tab) == "Mind the balloon! Snip its ribbon instead."
  expect ribbons(tab) == 12
}

test "dragging one ribbon onto another ties them, and the scissors untie them" {
  tab = open_still_room()
  knots = tab.count(css(".knot"))
  tab.click("Tie")
  point(tab, below(tab, "Cherry", 120.0))
  tab.pointer_down()
  point(tab, below(tab, "Sky", 120.0))
  tab.pointer_up()
  expect status(tab) == "Tied to Sky’s ribbon."
  wait(500ms)
  expect tab.count(css(".knot")) == knots + 1 and tab.count(css(".grip")) == 0
  tab.click("Snip")
  click_at(tab, place_drawn(tab, ".knot:last-of-type"))
  expect status(tab) == "Untied Cherry’s ribbon."
  expect tab.count(css(".knot")) == knots and ribbons(tab) == 12
}

test "tapping two balloons ties their ends, though they're far apart" {
  tab = open_still_room()
  knots = tab.count(css(".knot"))
  tab.click("Tie")
  for name in ["Pearl", "Lemon"] { tap_at(tab, middle_of(tab, name)) }
  click_at(tab, middle_of(tab, "Tangerine"))
  expect status(tab) == "One moment. That knot isn’t finished."
  wait(2s)
  expect tab.count(css(".knot")) == knots + 1
}

test "a tie is given up on thin air, on the same balloon, or for another tool" {
  tab = open_still_room()
  knots = tab.count(css(".knot"))
  tab.click("Tie")
  click_at(tab, middle_of(tab, "Sky"))
  expect status(tab) == "You have Sky’s ribbon. Now pick another ribbon."
  expect tab.count(css(".grip")) == 1
  match each(0..3) {
    0 => click_at(tab, below(tab, "Lime", 280.0))
    1 => click_at(tab, middle_of(tab, "Sky"))
    else => tab.click("Bat")
  }

  expect tab.count(css(".grip")) == 0 and not status(tab).starts_with("You have")
  wait(1s)
  expect tab.count(css(".knot")) == knots
}

test "a second finger doesn't take the ribbon, and an interrupted touch drops it" {
  tab = open_still_room()
  place = flipped(below(tab, "Sky", 150.0))
  tab.finger_down(ballroom, place.x, place.y)
  tab.finger_down(ballroom, 100.0, 100.0, finger: 2)
  tab.finger_move(ballroom, 120.0, 100.0, finger: 2)
  tab.finger_up(finger: 2)
  wait(500ms)
  expect place_drawn(tab, ".grip").distance_to(flipped(place)) < 8.0
  tab.cancel_touch()
  expect tab.count(css(".grip")) == 0
}

test "a right click hangs no badge, where a left one does" {
  tab = open_still_room()
  tab.click("Badge")
  tab.right_click(css(".balloon[data-name=Cherry]"))
  expect tab.count(css(".name-badge")) == 2
  tab.click(css(".balloon[data-name=Cherry]"))
  expect tab.count(css(".name-badge")) == 3
}

test "a finger that has lifted leaves no mark behind" {
  tab = open_still_room()
  tab.click("Badge")
  place = flipped(middle_of(tab, "Sky"))
  tab.finger_down(ballroom, place.x, place.y)
  expect tab.count(css(".target")) == 1
  tab.finger_up()
  expect tab.count(css(".target")) == 0
}

test "a finger reaches a ribbon from farther off than a mouse does" {
  tab = open_still_room()
  tab.click("Snip")
  beside = below(tab, "Sky", 150.0) + Vector { x: 17.0 }
  click_at(tab, beside)
  expect ribbons(tab) == 12
  tap_at(tab, beside)
  expect status(tab) == "Snipped 35 links into 10 and 25."
}

test "a ribbon that's led through other things bats none of them, and keeps the readout" {
  tab = open_still_room()
  cherry = middle_of(tab, "Cherry")
  point(tab, below(tab, "Sky", 190.0))
  tab.pointer_down()
  for place in [below(tab, "Cherry", 100.0), cherry] {
    point(tab, place)
    expect heading(tab).starts_with("Sky ") and tab.count(css(".target")) == 0
  }

  tab.pointer_up()
  wait(500ms)
  expect middle_of(tab, "Cherry").distance_to(cherry) < 3.0
}

// Lemon's ribbon ends 155 cm up.
test "the badge tool marks the end that the badge would hang from" {
  tab = open_still_room()
  tab.click("Badge")
  point(tab, below(tab, "Lemon", 280.0))
  expect place_drawn(tab, ".target").y.is_near(155.0, 3.0)
}

test "a ribbon in hand is offered other ribbons, and not its own length or its own badge" {
  tab = open_still_room()
  tab.click("Tie")
  click_at(tab, below(tab, "Magenta", 100.0))
  for own in [below(tab, "Magenta", 60.0), place_drawn(tab, ".stock-paper")] {
    point(tab, own)
    expect tab.count(css(".target")) == 0
  }

  point(tab, below(tab, "Sky", 100.0))
  expect tab.count(css(".target")) == 1
}

test "a click that slips a little still leaves the ribbon in hand for tying" {
  tab = open_still_room()
  tab.click("Tie")
  point(tab, below(tab, "Sky", 150.0))
  tab.pointer_down()
  point(tab, below(tab, "Sky", 142.0))
  tab.pointer_up()
  expect tab.count(css(".grip")) == 1 and status(tab).starts_with("You have Sky’s ribbon.")
}

// Swipes up through the right of Lime, which is clear of its ribbon, and returns how far it rose.
fn swipe_up_through_lime(tab: BrowserTab, taking: Duration) -> F64 {
  before = middle_of(tab, "Lime")
  point(tab, before + Vector { x: 18.0, y: -45.0 })
  tab.pointer_down()
  wait(taking)
  point(tab, before + Vector { x: 18.0, y: 15.0 })
  tab.pointer_up()
  wait(500ms)
  middle_of(tab, "Lime").y - before.y
}

test "a swipe upward lifts a balloon, but not if it's slow or made with another tool" {
  tab = open_still_room()
  expect swipe_up_through_lime(tab, 1s).abs() < 2.0
  tab.click("Snip")
  expect swipe_up_through_lime(tab, 100ms).abs() < 2.0
  tab.click("Bat")
  expect swipe_up_through_lime(tab, 100ms) > 50.0
}

test "another finger can play after a touch has been interrupted" {
  tab = open_still_room()
  place = flipped(below(tab, "Sky", 150.0))
  tab.finger_down(ballroom, 500.0, 200.0)
  tab.cancel_touch()
  tab.finger_down(ballroom, place.x, place.y, finger: 2)
  expect tab.count(css(".grip")) == 1
}

test "the mark follows the pointer once that moves, and goes when the keys leave the room" {
  tab = open_still_room()
  tab.press_in(ballroom, "down")
  expect place_drawn(tab, ".target").distance_to(below(tab, "Cherry", 100.0)) < 3.0
  match each(0..2) {
    0 => point(tab, below(tab, "Lime", 280.0))
    else => tab.focus("Tie")
  }

  expect tab.count(css(".target")) == 0
}

test "a ribbon is dropped when the window loses the focus" {
  tab = open_still_room()
  point(tab, below(tab, "Sky", 150.0))
  tab.pointer_down()
  expect tab.count(css(".grip")) == 1
  tab.hide()
  tab.show()
  expect tab.count(css(".grip")) == 0
}

test "a ribbon that's dragged out of the room stays in hand at its edge, until it's let go" {
  tab = open_still_room()
  point(tab, below(tab, "Sky", 150.0))
  tab.pointer_down()
  point(tab, Vector { x: 500.0, y: -100.0 })
  wait(1s)
  expect place_drawn(tab, ".grip").distance_to(Vector { x: 500.0 }) < 15.0
  tab.pointer_up()
  expect tab.count(css(".grip")) == 0 and tab.count(css(".target")) == 0
}

test "a spent balloon that floats along under the pointer doesn't spoil its own tie" {
  set_time_limit(120s)
  is_drag = each(true, false)
  tab = open_still_room()
  give_puff(tab, "Let out", "Lilac")
  wait(15s)
  knots = tab.count(css(".knot"))
  tab.click("Tie")
  (from, to) = (below(tab, "Lilac", 0.0) + Vector { x: 20.0 }, below(tab, "Cherry", 70.0))
  point(tab, from)
  tab.pointer_down()
  if not is_drag { tab.pointer_up() }
  for tenth in 1..=10 {
    point(tab, from + (to - from) * (F64(tenth) / 10.0))
    wait(100ms)
  }

  // Lilac trails a little, so this lets it catch up.
  expect becomes_true(2s, () => middle_of(tab, "Lilac").distance_to(to) < 20.0)
  if not is_drag { tab.pointer_down() }
  tab.pointer_up()
  expect status(tab) == "Tied to Cherry’s ribbon."
  wait(500ms)
  expect tab.count(css(".knot")) == knots + 1
}

test "a ribbon isn't tied to its own balloon" {
  tab = open_still_room()
  knots = tab.count(css(".knot"))
  tab.click("Tie")
  click_at(tab, below(tab, "Sky", 150.0))
  click_at(tab, middle_of(tab, "Sky"))
  expect status(tab) == "That would tie a ribbon to itself."
  wait(500ms)
  expect tab.count(css(".knot")) == knots
}

type Behind = nothing | ribbon | balloon | badge

// Lays Sage's ribbon out level, so that one of these is at a place. Sage is drawn at the back.
fn put_sage_at(edit room: Room, place: Vector, behind: Behind) {
  (tail, stem) = (room.tail_of(0), Vector { y: room.balloons[0].stem() })
  link = Vector { x: 6.0 }
  neck = match behind {
    :nothing => return
    :ribbon => place - link * 12.0
    :balloon => place - stem
    :badge => place - link * F64(tail.along) + Vector { x: 15.0, y: 22.0 }
  }

  for along in 0..=tail.along {
    room.edit_joints()[along].position = neck + link * F64(along)
  }

  room.edit_balloons()[0].body.position = neck + stem
  if behind == :badge { expect play.hang_badge(edit room, tail, "Mo", :paper) }
}

fn tie_by_pointer(tab: BrowserTab, from: Vector, to: Vector, is_finger: Bool, is_drag: Bool) {
  if not is_drag {
    for place in [from, to] {
      if is_finger { tap_at(tab, place) } else { click_at(tab, place) }
    }
  } else if is_finger {
    tab.finger_down(ballroom, flipped(from).x, flipped(from).y)
    tab.finger_move(ballroom, flipped(to).x, flipped(to).y)
    tab.finger_up()
  } else {
    point(tab, from)
    tab.pointer_down()
    point(tab, to)
    tab.pointer_up()
  }
}

// Gold's ribbon is held by the bouquet's knot, which has two other ribbons through it.
test "a ribbon is tied to whatever is behind its own balloon or scrap, and refused if nothing is" {
  set_time_limit(120s)
  (look, along, is_burst) = each((Look.sky, 6, false), (Look.sky, 6, true), (Look.gold, 11, false))
  behind = each(Behind.ribbon, :balloon, :badge, :nothing)
  var room = aftermath.room_of_width(1001.0)
  own = aftermath.number_of(room, look)
  if is_burst { burst(edit room, own) }
  from = room.joint_at(Spot { ribbon: own, along }).position
  to = flipped(picture.balloon_place(room, own))
  put_sage_at(edit room, to, behind)

  tab = open_page(stored: keeping(room))
  tab.click("Tie")
  for (is_finger, is_drag) in [(false, false), (false, true), (true, false), (true, true)] {
    tie_by_pointer(tab, from, to, is_finger, is_drag)
    expect status(tab)
      == if behind == :nothing {
        "That would tie a ribbon to itself."
      } else {
        "Tied to Sage’s ribbon."
      }

    expect middle_of(tab, look.label).distance_to(to) < 5.0
    press_all(tab, "ctrl+z")
  }
}

// The room is drawn at 1.28 px to the centimeter.
test "a puff at the very edge of Silver goes to Silver, and not to Blush beside it" {
  tab = open_still_room()
  wait(10s)
  tab.click("Helium")
  edge = middle_of(tab, "Silver") + Vector { x: 25.0 / 1.28 }
  point(tab, edge)
  expect heading(tab).starts_with("Silver ")
  click_at(tab, edge)
  expect status(tab) == "Filled Silver. It can lift 2.1 g." and tank(tab) == "11.5 g"
  point(tab, middle_of(tab, "Blush"))
  expect heading(tab).starts_with("Blush ") and lift(tab) == "Can lift 1.7 g"
}

// The browser's own answer. The marks that tremble beside a tight balloon aren't part of it.
fn painted_at(tab: BrowserTab, place: Vector) -> Text? {
  point(tab, place)
  painted = css(".balloon:has(path:hover:not(.tremble))")
  if tab.count(painted) == 0 { none } else { tab.attribute(painted, "data-name") }
}

// The browser goes by whole pixels, so it may differ where an edge is within one.
fn is_by_an_edge(tab: BrowserTab, place: Vector, name: Text) -> Bool {
  [(1.0, 0.0), (-1.0, 0.0), (0.0, 1.0), (0.0, -1.0)].any(
    ((x, y)) => painted_at(tab, place + Vector { x, y } / 1.28) != name
  )
}

// They're of all sizes, lean every way and overlap at random, and one has burst.
fn crowd(edit room: Room, edit dice: random.Rng, looks: [Look]) {
  numbers = looks.map(look => aftermath.number_of(room, look))
  scrap = numbers[dice.below(numbers.size)]
  burst(edit room, scrap)
  for number in numbers {
    middle = Vector { x: 440.0 + dice.float() * 60.0, y: 250.0 + dice.float() * 60.0 }
    lean = dice.float() * 6.3
    neck = middle + Vector { x: lean.cos(), y: lean.sin() } * room.balloons[number].stem()
    room.edit_balloons()[number].body.position = middle
    for along, joint in copy room.tangle.ribbons[number].joints {
      room.edit_joints()[joint].position = neck - Vector { y: F64(along) * 5.0 }
    }
  }
}

test "in a crowd, the balloon that the browser paints under the pointer is the one that's picked" {
  set_time_limit(120s)
  (seed, tool) = each((1, "Bat"), (2, "Tie"), (3, "Snip"), (4, "Badge"), (5, "Helium"))
  var dice = random.new(seed), room = aftermath.room_of_width(1001.0), hits = 0
  looks = [Look.pearl, :lilac, :cherry, :lime, :lemon]
  crowd(edit room, edit dice, looks)
  tab = open_page(stored: keeping(room))
  tab.click(tool)
  for look in looks {
    number = aftermath.number_of(room, look)
    middle = middle_of(tab, look.label)
    for _ in 0..24 {
      (way, far) = (dice.float() * 6.3, 0.6 + dice.float() * 0.8)
      reach = picture.radius_of(room.balloons[number]) * far
      place = middle + Vector { x: way.cos(), y: way.sin() } * reach
      name = painted_at(tab, place) else continue
      expect heading(tab).starts_with("{name} ") or is_by_an_edge(tab, place, name)
      hits += 1
    }
  }

  expect hits >= 50
}

test "a scrap stands for its own ribbon, and not for another that runs behind it" {
  var room = aftermath.room_of_width(1001.0)
  sky = aftermath.number_of(room, :sky)
  burst(edit room, sky)
  scrap = flipped(picture.balloon_place(room, sky))
  put_sage_at(edit room, scrap, :ribbon)
  tab = open_page(stored: keeping(room))
  point(tab, scrap)
  expect heading(tab).starts_with("Sky ")
  tab.click("Snip")
  click_at(tab, scrap)
  expect status(tab) == "Snipped 35 links into 1 and 34."
}

// Ines's badge hangs from the bouquet's knot, where Gold's is the first ribbon to end.
test "a puff at a badge goes to the balloon whose ribbon it hangs from" {
  tab = open_still_room()
  tab.click("Helium")
  tab.click(css(".name-badge", text: "Otto"))
  expect status(tab) == "Filled Magenta. It can lift 1.8 g."
  tab.click(css(".name-badge", text: "Ines"))
  expect status(tab) == "Filled Gold. It can lift 2.7 g." and tank(tab) == "11.0 g"
}

test "a badge that's put on a scrap is hung on the end of its ribbon" {
  tab = open_still_room()
  give_puff(tab, "Fill", "Lemon", times: 2)
  wait(5s)
  tab.click("Badge")
  click_at(tab, middle_of(tab, "Lemon"))
  expect status(tab) == "Hung “Aunt Bea” on Lemon’s ribbon."
}

// What the pointer picks. What a press, a drag or a swipe then does is in pointer.tests.
import random
import test_tabs { BrowserTab, becomes_true, css, wait }
import ./helpers {
  ballroom, below, click_at, give_puff, heading, keeping, lift, middle_of, open_page,
  open_still_room, place_drawn, point, press_all, ribbons, status, tank, tap_at,
}
import ./picture { flipped }
import ./rules/aftermath
import ./rules/balloon { Look }
import ./rules/helpers as rule_helpers { burst, room_with }

with test_tabs

// What each tool picks at a place in the picture, in the order of the toolbox.
fn picks_at(room: Room, place: Vector) -> List<Pick> {
  Tool.all.map(tool => pick_at(room, tool, place, 13.0))
}

// Both ribbons hang straight down. The second balloon is then moved in front of the first's badge.
test "a balloon comes before a badge, and a badge before a ribbon" {
  var room = room_with([(3.0, 10), (3.0, 20)])
  (end, other_end) = (room.tail_of(0), room.tail_of(1))
  behind = Spot { ribbon: 1, along: 12 }
  place = picture.place_of(room.joint_at(end)) + Vector { x: 15.0, y: 24.0 }
  expect picks_at(room, place).all(pick => pick == :nothing)

  joint = room.tangle.joint_at(behind)
  room.edit_joints()[joint].position = flipped(place)
  expect picks_at(room, place)
    == [:ribbon(behind), :ribbon(behind), :ribbon(behind), :ribbon(other_end), :ribbon(behind)]

  expect play.hang_badge(edit room, end, "Mo", :paper)
  expect picks_at(room, place)
    == [:ribbon(end), :ribbon(end), :badge(0, end), :ribbon(end), :ribbon(end)]

  room.edit_balloons()[1].body.position = flipped(place)
  top = Spot { ribbon: 1, along: 1 }
  expect picks_at(room, place)
    == [:balloon(1), :ribbon(other_end), :balloon(1), :ribbon(other_end), :ribbon(top)]
}

// The scrap's middle is 13 cm below its neck, and nothing is painted 14 cm to the right of that.
test "a scrap shields another ribbon only where it's painted, and a led ribbon picks neither" {
  var room = room_with([(3.8, 10), (3.0, 20)])
  burst(edit room, 0)
  middle = picture.balloon_place(room, 0)
  (beside, other) = (middle + Vector { x: 14.0 }, Spot { ribbon: 1, along: 12 })
  joint = room.tangle.joint_at(other)
  room.edit_joints()[joint].position = flipped(middle + Vector { x: 2.0 })
  tool = each(Tool.bat, :snip)
  expect pick_at(room, tool, middle, 13.0) == :ribbon(Spot { ribbon: 0, along: 1 })
  expect pick_at(room, tool, beside, 13.0) == :ribbon(other)
  expect pick_at(room, tool, beside, 5.0) == :balloon(0)

  expect play.take_hold(edit room, other)
  expect pick_at(room, :bat, middle, 13.0) == :balloon(0)
}

test "the scissors do nothing to a balloon or to thin air" {
  tab = open_still_room()
  tab.click("Snip")
  click_at(tab, below(tab, "Lime", 250.0))
  click_at(tab, middle_of(tab, "Lime"))
  expect status(tab) == "Mind the balloon! Snip its ribbon instead."
  expect ribbons(tab) == 12
}

test "a finger reaches a ribbon from farther off than a mouse does" {
  tab = open_still_room()
  tab.click("Snip")
  beside = below(tab, "Sky", 150.0) + Vector { x: 17.0 }
  click_at(tab, beside)
  expect ribbons(tab) == 12
  tap_at(tab, beside)
  expect status(tab) == "Snipped 35 links into 10 and 25."
}

// Ines's badge hangs from the bouquet's knot, where Gold's is the first ribbon to end.
test "a puff at a badge goes to the balloon whose ribbon it hangs from" {
  tab = open_still_room()
  tab.click("Helium")
  tab.click(css(".name-badge", text: "Otto"))
  expect status(tab) == "Filled Magenta. It can lift 1.8 g."
  tab.click(css(".name-badge", text: "Ines"))
  expect status(tab) == "Filled Gold. It can lift 2.7 g." and tank(tab) == "11.0 g"
}

test "a badge that's put on a scrap is hung on the end of its ribbon" {
  tab = open_still_room()
  give_puff(tab, "Fill", "Lemon", times: 2)
  wait(5s)
  tab.click("Badge")
  click_at(tab, middle_of(tab, "Lemon"))
  expect status(tab) == "Hung “Aunt Bea” on Lemon’s ribbon."
}

// Lemon's ribbon ends 155 cm up.
test "the badge tool marks the end that the badge would hang from" {
  tab = open_still_room()
  tab.click("Badge")
  point(tab, below(tab, "Lemon", 280.0))
  expect place_drawn(tab, ".target").y.is_near(155.0, 3.0)
}

test "a ribbon in hand is offered other ribbons, and not its own length or its own badge" {
  tab = open_still_room()
  tab.click("Tie")
  click_at(tab, below(tab, "Magenta", 100.0))
  for own in [below(tab, "Magenta", 60.0), place_drawn(tab, ".stock-paper")] {
    point(tab, own)
    expect tab.count(css(".target")) == 0
  }

  point(tab, below(tab, "Sky", 100.0))
  expect tab.count(css(".target")) == 1
}

test "a spent balloon that floats along under the pointer doesn't spoil its own tie" {
  set_time_limit(120s)
  is_drag = each(true, false)
  tab = open_still_room()
  give_puff(tab, "Let out", "Lilac")
  wait(15s)
  knots = tab.count(css(".knot"))
  tab.click("Tie")
  (from, to) = (below(tab, "Lilac", 0.0) + Vector { x: 20.0 }, below(tab, "Cherry", 70.0))
  point(tab, from)
  tab.pointer_down()
  if not is_drag { tab.pointer_up() }
  for tenth in 1..=10 {
    point(tab, from + (to - from) * (F64(tenth) / 10.0))
    wait(100ms)
  }

  // Lilac trails a little, so this lets it catch up.
  expect becomes_true(2s, () => middle_of(tab, "Lilac").distance_to(to) < 20.0)
  if not is_drag { tab.pointer_down() }
  tab.pointer_up()
  expect status(tab) == "Tied to Cherry’s ribbon."
  wait(500ms)
  expect tab.count(css(".knot")) == knots + 1
}

test "a ribbon isn't tied to its own balloon" {
  tab = open_still_room()
  knots = tab.count(css(".knot"))
  tab.click("Tie")
  click_at(tab, below(tab, "Sky", 150.0))
  click_at(tab, middle_of(tab, "Sky"))
  expect status(tab) == "That would tie a ribbon to itself."
  wait(500ms)
  expect tab.count(css(".knot")) == knots
}

type Behind = nothing | ribbon | balloon | badge

// Lays Sage's ribbon out level, so that one of these is at a place. Sage is drawn at the back.
fn put_sage_at(edit room: Room, place: Vector, behind: Behind) {
  (tail, stem) = (room.tail_of(0), Vector { y: room.balloons[0].stem() })
  link = Vector { x: 6.0 }
  neck = match behind {
    :nothing => return
    :ribbon => place - link * 12.0
    :balloon => place - stem
    :badge => place - link * F64(tail.along) + Vector { x: 15.0, y: 22.0 }
  }

  for along in 0..=tail.along {
    room.edit_joints()[along].position = neck + link * F64(along)
  }

  room.edit_balloons()[0].body.position = neck + stem
  if behind == :badge { expect play.hang_badge(edit room, tail, "Mo", :paper) }
}

fn tie_by_pointer(tab: BrowserTab, from: Vector, to: Vector, is_finger: Bool, is_drag: Bool) {
  if not is_drag {
    for place in [from, to] {
      if is_finger { tap_at(tab, place) } else { click_at(tab, place) }
    }
  } else if is_finger {
    tab.finger_down(ballroom, flipped(from).x, flipped(from).y)
    tab.finger_move(ballroom, flipped(to).x, flipped(to).y)
    tab.finger_up()
  } else {
    point(tab, from)
    tab.pointer_down()
    point(tab, to)
    tab.pointer_up()
  }
}

// Gold's ribbon is held by the bouquet's knot, which has two other ribbons through it.
test "a ribbon is tied to whatever is behind its own balloon or scrap, and refused if nothing is" {
  set_time_limit(120s)
  (look, along, is_burst) = each((Look.sky, 6, false), (Look.sky, 6, true), (Look.gold, 11, false))
  behind = each(Behind.ribbon, :balloon, :badge, :nothing)
  var room = aftermath.room_of_width(1001.0)
  own = aftermath.number_of(room, look)
  if is_burst { burst(edit room, own) }
  from = room.joint_at(Spot { ribbon: own, along }).position
  to = flipped(picture.balloon_place(room, own))
  put_sage_at(edit room, to, behind)

  tab = open_page(stored: keeping(room))
  tab.click("Tie")
  for (is_finger, is_drag) in [(false, false), (false, true), (true, false), (true, true)] {
    tie_by_pointer(tab, from, to, is_finger, is_drag)
    expect status(tab)
      == if behind == :nothing {
        "That would tie a ribbon to itself."
      } else {
        "Tied to Sage’s ribbon."
      }

    expect middle_of(tab, look.label).distance_to(to) < 5.0
    press_all(tab, "ctrl+z")
  }
}

test "a scrap stands for its own ribbon, and not for another that runs behind it" {
  var room = aftermath.room_of_width(1001.0)
  sky = aftermath.number_of(room, :sky)
  burst(edit room, sky)
  scrap = flipped(picture.balloon_place(room, sky))
  put_sage_at(edit room, scrap, :ribbon)
  tab = open_page(stored: keeping(room))
  point(tab, scrap)
  expect heading(tab).starts_with("Sky ")
  tab.click("Snip")
  click_at(tab, scrap)
  expect status(tab) == "Snipped 35 links into 1 and 34."
}

// The room is drawn at 1.28 px to the centimeter.
test "a puff at the very edge of Silver goes to Silver, and not to Blush beside it" {
  tab = open_still_room()
  wait(10s)
  tab.click("Helium")
  edge = middle_of(tab, "Silver") + Vector { x: 25.0 / 1.28 }
  point(tab, edge)
  expect heading(tab).starts_with("Silver ")
  click_at(tab, edge)
  expect status(tab) == "Filled Silver. It can lift 2.1 g." and tank(tab) == "11.5 g"
  point(tab, middle_of(tab, "Blush"))
  expect heading(tab).starts_with("Blush ") and lift(tab) == "Can lift 1.7 g"
}

// The browser's own answer. The marks that tremble beside a tight balloon aren't part of it.
fn painted_at(tab: BrowserTab, place: Vector) -> Text? {
  point(tab, place)
  painted = css(".balloon:has(path:hover:not(.tremble))")
  if tab.count(painted) == 0 { none } else { tab.attribute(painted, "data-name") }
}

// The browser goes by whole pixels, so it may differ where an edge is within one.
fn is_by_an_edge(tab: BrowserTab, place: Vector, name: Text) -> Bool {
  [(1.0, 0.0), (-1.0, 0.0), (0.0, 1.0), (0.0, -1.0)].any(
    ((x, y)) => painted_at(tab, place + Vector { x, y } / 1.28) != name
  )
}

// They're of all sizes, lean every way and overlap at random, and one has burst.
fn crowd(edit room: Room, edit dice: random.Rng, looks: [Look]) {
  numbers = looks.map(look => aftermath.number_of(room, look))
  scrap = numbers[dice.below(numbers.size)]
  burst(edit room, scrap)
  for number in numbers {
    middle = Vector { x: 440.0 + dice.float() * 60.0, y: 250.0 + dice.float() * 60.0 }
    lean = dice.float() * 6.3
    neck = middle + Vector { x: lean.cos(), y: lean.sin() } * room.balloons[number].stem()
    room.edit_balloons()[number].body.position = middle
    for along, joint in copy room.tangle.ribbons[number].joints {
      room.edit_joints()[joint].position = neck - Vector { y: F64(along) * 5.0 }
    }
  }
}

test "in a crowd, the balloon that the browser paints under the pointer is the one that's picked" {
  set_time_limit(120s)
  (seed, tool) = each((1, "Bat"), (2, "Tie"), (3, "Snip"), (4, "Badge"), (5, "Helium"))
  var dice = random.new(seed), room = aftermath.room_of_width(1001.0), hits = 0
  looks = [Look.pearl, :lilac, :cherry, :lime, :lemon]
  crowd(edit room, edit dice, looks)
  tab = open_page(stored: keeping(room))
  tab.click(tool)
  for look in looks {
    number = aftermath.number_of(room, look)
    middle = middle_of(tab, look.label)
    for _ in 0..24 {
      (way, far) = (dice.float() * 6.3, 0.6 + dice.float() * 0.8)
      reach = picture.radius_of(room.balloons[number]) * far
      place = middle + Vector { x: way.cos(), y: way.sin() } * reach
      name = painted_at(tab, place) else continue
      expect heading(tab).starts_with("{name} ") or is_by_an_edge(tab, place, name)
      hits += 1
    }
  }

  expect hits >= 50
}

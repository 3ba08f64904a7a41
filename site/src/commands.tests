import test_tabs { css, role, wait }
import ./helpers {
  ballroom, click_at, doze, figures, heading, middle_of, names, open_still_room, place_drawn, point,
  press_all, ribbons, status, time,
}
import ./rules/vector { Vector }

with test_tabs

test "the arrows go from ribbon to ribbon, and Enter bats that one's balloon" {
  tab = open_still_room()
  press_all(tab, "right right")
  expect heading(tab).starts_with("Sky ")
  expect place_drawn(tab, ".target").x.is_near(middle_of(tab, "Sky").x, 2.0)
  press_all(tab, "left enter")
  wait(1s)
  expect middle_of(tab, "Lime").y > 170.0
}

test "the keys cut at an exact link, and Undo mends the cut" {
  tab = open_still_room()
  expect tab.is_disabled("Undo")
  press_all(tab, "3 end up up up down enter")
  expect status(tab) == "Snipped 30 links into 28 and 2." and figures(tab)[3] == "16 of 28"
  tab.click("Undo")
  expect figures(tab)[3] == "16 of 30" and ribbons(tab) == 12
  press_all(tab, "ctrl+z")
  expect status(tab) == "There’s nothing to undo."
}

test "the cursor stops short of the neck, and a refused snip isn't a step to undo" {
  tab = open_still_room()
  press_all(tab, "3 up up up up up up up enter")
  expect status(tab) == "Snipped 30 links into 1 and 29."
  press_all(tab, "enter")
  expect status(tab) == "That’s a single link, which is too short to cut."
  tab.click("Undo")
  expect ribbons(tab) == 12 and tab.is_disabled("Undo")
}

test "the keys tie a knot, and one that's undone on the way is never made" {
  tab = open_still_room()
  press_all(tab, "2 enter right right enter ctrl+z")
  wait(2s)
  expect tab.count(css(".knot")) == 1 and tab.count(css(".grip")) == 0
  press_all(tab, "enter left left enter")
  wait(2s)
  expect tab.count(css(".knot")) == 2
}

test "a ribbon isn't tied to itself, and Escape lets go of it" {
  tab = open_still_room()
  press_all(tab, "2 enter down down enter")
  expect status(tab) == "That would tie a ribbon to itself."
  press_all(tab, "enter")
  expect tab.count(css(".grip")) == 1
  press_all(tab, "escape")
  expect tab.count(css(".grip")) == 0
}

test "a doze and a fresh start can both be undone, and the vents are left alone" {
  tab = open_still_room()
  doze(tab, 1)
  tab.click("Start over")
  tab.press("v")
  tab.click("Undo")
  expect time(tab) == "1:00 a.m."
  tab.click("Undo")
  wait(1s)
  expect time(tab) == "12:00 a.m." and figures(tab)[0] == "1.6 g"
  expect tab.attribute("Vents", "aria-pressed") == "true"
}

test "typing a name on a badge sets off no shortcuts" {
  tab = open_still_room()
  tab.press("4")
  tab.type("Name on the badge", "dave 3?")
  expect tab.value("Name on the badge") == "dave 3?" and tab.is_enabled("Doze an hour")
  press_all(tab, "enter")
  expect status(tab) == "Hung “dave 3?” on Cherry’s ribbon."
}

test "the help opens and closes" {
  tab = open_still_room()
  tab.press("?")
  expect tab.has_text(role(:dialog), "Use the tool there")
  expect tab.has_text(role(:dialog), "Redo")
  for words in [
    "Helium: Fill",
    "Helium: Let out",
    "0.5\u{a0}g back into the tank",
    "above 4.0\u{a0}g and burst it",
  ] {
    expect tab.has_text(role(:dialog), words)
  }

  tab.click("Back to the ballroom")
  expect tab.count(role(:dialog)) == 0
}

test "undoing after the window has changed keeps the room in its new shape" {
  tab = open_still_room()
  press_all(tab, "3 enter")
  wide = tab.attribute(ballroom, "viewBox")
  tab.resize(700, 800)
  narrow = tab.attribute(ballroom, "viewBox")
  tab.click("Undo")
  expect narrow != wide and tab.attribute(ballroom, "viewBox") == narrow
  expect ribbons(tab) == 12
}

test "holding Enter down snips once" {
  tab = open_still_room()
  press_all(tab, "3 end")
  tab.key_down("enter")
  tab.key_repeat("enter")
  tab.key_up("enter")
  expect ribbons(tab) == 13
}

test "each number chooses its tool, and shows that tool's hint in place of the last notice" {
  tab = open_still_room()
  for (key, tool) in [
    ("2", tools.Tool.tie),
    ("3", :snip),
    ("4", :badge),
    ("5", :helium),
    ("1", :bat),
  ] {
    press_all(tab, "ctrl+z {key}")
    expect tab.texts(css(".tools [aria-pressed=true]")) == [tool.label]
    expect status(tab) == tool.hint.replace("\u{a0}", " ")
  }
}

test "D dozes for an hour, and does nothing more while that lasts" {
  tab = open_still_room()
  press_all(tab, "d")
  wait(2s)
  expect tab.is_disabled("Doze an hour")
  press_all(tab, "d")
  wait(4s)
  expect time(tab) == "1:00 a.m."
  press_all(tab, "ctrl+z")
  expect status(tab) == "Undone." and tab.is_disabled("Undo")
}

// Cherry has six balloons to its left.
test "the arrows go by where the ribbons are, and round from one wall to the other" {
  tab = open_still_room()
  press_all(tab, "left left left left left left")
  expect heading(tab).starts_with("Sage ")
  press_all(tab, "left")
  expect heading(tab).starts_with("Tangerine ")
  press_all(tab, "right")
  expect heading(tab).starts_with("Sage ")

  // This offcut is the last ribbon by number, but it lies between Sage and Pearl.
  press_all(tab, "3 end up up up up up up up up enter right")
  expect heading(tab) == "Sage’s offcut"
}

test "the keys reach an offcut's head, and say that it has no balloon" {
  tab = open_still_room()
  press_all(tab, "3 end up up up up enter left")
  expect heading(tab) == "Cherry’s offcut"
  press_all(tab, "1 up up up up enter")
  expect status(tab) == "An offcut has no balloon to bat."

  // Its links lie evenly along the floor, so the cursor began all four of them from the tail.
  head = place_drawn(tab, ".target")
  press_all(tab, "down down down down")
  tail = place_drawn(tab, ".target")
  press_all(tab, "up")
  expect (head.x - tail.x).is_near(4.0 * (place_drawn(tab, ".target").x - tail.x), 1.5)
}

test "a bat, a refused knot and a refused badge aren't steps to undo" {
  tab = open_still_room()
  press_all(tab, "enter 2 enter down enter")
  expect status(tab) == "That would tie a ribbon to itself." and tab.is_disabled("Undo")
  press_all(tab, "4 enter enter enter enter")
  expect status(tab) == "That end has no room for another badge."
  press_all(tab, "ctrl+z")
  expect tab.count(css(".name-badge")) == 4
}

// Gold's ribbon ends at the bouquet's knot, which has Ines's badge on it.
test "Undo puts back a badge that was taken off, and a knot that was undone" {
  tab = open_still_room()
  press_all(tab, "left left left left end 3 enter enter")
  expect status(tab) == "Untied Gold’s ribbon." and tab.count(css(".bunch")) == 0
  press_all(tab, "ctrl+z")
  expect tab.count(css(".bunch")) == 1 and names(tab) == ["Otto"]
  press_all(tab, "ctrl+z")
  expect names(tab) == ["Ines", "Otto"] and tab.is_disabled("Undo")
}

test "Undo goes back over 50 steps, and no more" {
  set_time_limit(120s)
  tab = open_still_room()

  // The first of these 51 steps takes a link off Cherry's ribbon, and the rest hang and take
  // badges.
  press_all(tab, "3 end enter")
  for _ in 0..25 { press_all(tab, "4 enter 3 enter") }
  for _ in 0..50 { press_all(tab, "ctrl+z") }
  expect status(tab) == "Undone." and tab.is_disabled("Undo")
  expect figures(tab)[3] == "16 of 29" and tab.count(css(".name-badge")) == 2
}

test "the keys bat a balloon sideways" {
  tab = open_still_room()
  before = middle_of(tab, "Cherry")
  press_all(tab, "shift+left")
  wait(1s)
  expect middle_of(tab, "Cherry").x < before.x - 50.0
}

// Lemon's ribbon ends 155 cm up, and its middle is 218 cm above that.
test "the keys pull a balloon down by its ribbon, and let it go" {
  tab = open_still_room()
  press_all(tab, "right right right end space")
  for _ in 0..6 { press_all(tab, "shift+down") }
  wait(4s)
  expect middle_of(tab, "Lemon").y.is_near(35.0 + 218.0, 4.0)
  press_all(tab, "space")
  wait(4s)
  expect middle_of(tab, "Lemon").y > 350.0
}

const arrows: List<(Text, Vector)> = [
  ("left", Vector { x: -1.0 }),
  ("right", Vector { x: 1.0 }),
  ("up", Vector { y: 1.0 }),
  ("down", Vector { y: -1.0 }),
]

// The cursor starts on Cherry's ribbon. A tap is on the far side of its 24 cm radius.
test "whichever way the pointer can bat a balloon or lead its ribbon, the keys do the same" {
  set_time_limit(120s)
  tab = open_still_room()
  (arrow, way) = arrows[each(0..4)]
  is_leading = each(false, true)
  tab.click("Start over")
  if is_leading {
    press_all(tab, "space shift+{arrow} shift+{arrow} shift+{arrow}")
  } else {
    press_all(tab, "shift+{arrow}")
  }

  wait(1s)
  by_keys = middle_of(tab, "Cherry")
  tab.click("Start over")
  start = middle_of(tab, "Cherry")
  if is_leading {
    press_all(tab, "down up")
    grip = place_drawn(tab, ".target")
    point(tab, grip)
    tab.pointer_down()
    point(tab, grip + way * 60.0)
  } else {
    click_at(tab, start - way * 23.0)
  }

  wait(1s)
  by_pointer = middle_of(tab, "Cherry")
  expect (by_pointer - start).dot(way) > 10.0 and by_keys.distance_to(by_pointer) < 5.0
}

test "a ribbon that the keys have led into the floor comes straight back up" {
  tab = open_still_room()
  press_all(tab, "3 end space shift+down shift+down shift+down shift+up shift+up")
  wait(1s)
  expect tab.texts(css(".tools [aria-pressed=true]")) == ["Bat"]
  expect place_drawn(tab, ".grip").y.is_near(40.0, 1.0)
}

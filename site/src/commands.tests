import test_tabs { BrowserTab, css, role, wait }
import ./helpers {
  ballroom, doze, figures, heading, middle_of, open_still_room, place_drawn, status,
}

with test_tabs

fn press_all(tab: BrowserTab, keys: Str) {
  for key in keys.words() { tab.press_in(ballroom, key) }
}

test "the arrows go from ribbon to ribbon, and Enter bats that one's balloon" {
  tab = open_still_room()
  press_all(tab, "right right")
  expect heading(tab).starts_with("Sky ")
  expect place_drawn(tab, ".target").x.is_near(middle_of(tab, "Sky").x, 2.0)
  press_all(tab, "left enter")
  wait(1s)
  expect middle_of(tab, "Lime").y > 170.0
}

test "the keys cut at an exact link, and Undo mends the cut" {
  tab = open_still_room()
  expect tab.is_disabled("Undo")
  press_all(tab, "3 end up up up down enter")
  expect status(tab) == "Snipped 30 links into 28 and 2." and figures(tab)[3] == "16 of 28"
  tab.click("Undo")
  expect figures(tab)[3] == "16 of 30" and tab.count(css(".ribbon")) == 12
  press_all(tab, "ctrl+z")
  expect status(tab) == "There’s nothing to undo."
}

test "the cursor stops short of the neck, and a refused snip isn't a step to undo" {
  tab = open_still_room()
  press_all(tab, "3 up up up up up up up enter")
  expect status(tab) == "Snipped 30 links into 1 and 29."
  press_all(tab, "enter")
  expect status(tab) == "That’s a single link, which is too short to cut."
  tab.click("Undo")
  expect tab.count(css(".ribbon")) == 12 and tab.is_disabled("Undo")
}

test "the keys tie a knot, and one that's undone on the way is never made" {
  tab = open_still_room()
  press_all(tab, "2 enter right right enter ctrl+z")
  wait(2s)
  expect tab.count(css(".knot")) == 1 and tab.count(css(".grip")) == 0
  press_all(tab, "enter left left enter")
  wait(2s)
  expect tab.count(css(".knot")) == 2
}

test "a ribbon isn't tied to itself, and Escape lets go of it" {
  tab = open_still_room()
  press_all(tab, "2 enter down down enter")
  expect status(tab) == "That would tie a ribbon to itself."
  press_all(tab, "enter")
  expect tab.count(css(".grip")) == 1
  press_all(tab, "escape")
  expect tab.count(css(".grip")) == 0
}

test "a doze and a fresh start can both be undone, and the vents are left alone" {
  tab = open_still_room()
  doze(tab, 1)
  tab.click("Start over")
  tab.press("v")
  tab.click("Undo")
  expect tab.texts(css("time")) == ["1:00 a.m."]
  tab.click("Undo")
  wait(1s)
  expect tab.texts(css("time")) == ["12:00 a.m."] and figures(tab)[0] == "1.6 g"
  expect tab.attribute("Vents", "aria-pressed") == "true"
}

test "typing a name on a badge sets off no shortcuts" {
  tab = open_still_room()
  tab.press("4")
  tab.type("Name on the badge", "dave 3?")
  expect tab.value("Name on the badge") == "dave 3?" and tab.is_enabled("Doze an hour")
  press_all(tab, "enter")
  expect status(tab) == "Hung “dave 3?” on Cherry’s ribbon."
}

test "the help opens and closes" {
  tab = open_still_room()
  tab.press("?")
  expect tab.has_text(role(:dialog), "Use the tool there")
  tab.click("Back to the ballroom")
  expect tab.count(role(:dialog)) == 0
}

test "undoing after the window has changed keeps the room in its new shape" {
  tab = open_still_room()
  press_all(tab, "3 enter")
  wide = tab.attribute(ballroom, "viewBox")
  tab.resize(700, 800)
  narrow = tab.attribute(ballroom, "viewBox")
  tab.click("Undo")
  expect narrow != wide and tab.attribute(ballroom, "viewBox") == narrow
  expect tab.count(css(".ribbon")) == 12
}

test "holding Enter down snips once" {
  tab = open_still_room()
  press_all(tab, "3 end")
  tab.key_down("enter")
  tab.key_repeat("enter")
  tab.key_up("enter")
  expect tab.count(css(".ribbon")) == 13
}

import test_tabs { css, wait }
import ./helpers {
  ballroom, below, click_at, hang_on_sky, middle_of, names, open_still_room, press_all, ribbons,
  snip_sky, status, time,
}

with test_tabs

test "Redo takes back each Undo in turn, through a bat, until there's a new snip" {
  tab = open_still_room()
  snip_sky(tab)
  hang_on_sky(tab, "Mo")
  expect tab.is_disabled("Redo")
  for _ in 0..2 { tab.click("Undo") }
  expect ribbons(tab) == 12
  tab.click("Redo")
  expect ribbons(tab) == 13 and names(tab) == ["Ines", "Otto"]
  tab.click("Bat")
  click_at(tab, middle_of(tab, "Cherry"))
  press_all(tab, "ctrl+shift+z")
  expect names(tab) == ["Ines", "Otto", "Mo"] and status(tab) == "Redone."
  expect tab.is_disabled("Redo")

  tab.click("Undo")
  tab.click("Snip")
  click_at(tab, below(tab, "Cherry", 100.0))
  expect tab.is_disabled("Redo")
  press_all(tab, "ctrl+shift+z")
  expect ribbons(tab) == 14 and names(tab) == ["Ines", "Otto"]
  expect status(tab) == "There’s nothing to redo."
}

test "a knot, a badge, a puff, a doze and a fresh start each leave nothing to redo" {
  set_time_limit(120s)
  tab = open_still_room()
  press_all(tab, "3 enter ctrl+z")
  expect tab.is_enabled("Redo")
  match each(0..5) {
    0 => press_all(tab, "2 enter right enter")
    1 => press_all(tab, "4 enter")
    2 => press_all(tab, "5 enter")
    3 => press_all(tab, "d")
    else => tab.click("Start over")
  }

  expect tab.is_disabled("Redo")
}

test "a refused knot, badge or doze leaves Redo as it was" {
  tab = open_still_room()
  press_all(tab, "3 up up up up enter 4 enter enter enter d right 3 enter ctrl+z")
  press_all(tab, "d left 4 enter")
  expect status(tab) == "That end has no room for another badge."
  press_all(tab, "2 enter enter")
  expect status(tab) == "That would tie a ribbon to itself."
  tab.click("Redo")
  expect ribbons(tab) == 14
}

test "Redo brings back the clock and the places from when Undo was pressed, in today's window" {
  tab = open_still_room()
  helpers.doze(tab, 1)
  wait(8s)
  magenta = middle_of(tab, "Magenta")
  tab.click("Undo")
  expect time(tab) == "12:00 a.m." and middle_of(tab, "Magenta").y > magenta.y + 30.0
  tab.resize(700, 800)
  tab.click("Vents")
  narrow = tab.attribute(ballroom, "viewBox")
  tab.click("Redo")
  expect time(tab) == "1:02 a.m." and middle_of(tab, "Magenta").y.is_near(magenta.y, 1.0)
  expect tab.attribute(ballroom, "viewBox") == narrow
  expect tab.attribute("Vents", "aria-pressed") == "true"
}

test "a knot that's undone on its way is finished after Redo" {
  tab = open_still_room()
  press_all(tab, "2 enter right right enter ctrl+z")
  wait(2s)
  press_all(tab, "ctrl+shift+z")
  wait(2s)
  expect tab.count(css(".knot")) == 2 and tab.count(css(".grip")) == 0
}

test "going back to midnight from six can be undone and redone, but not after a reload" {
  set_time_limit(120s)
  tab = open_still_room()
  helpers.doze(tab, 6)
  tab.click("Go back to midnight")
  tab.click("Undo")
  expect time(tab) == "6:00 a.m."
  expect tab.texts(css(".morning .tally"))
    == ["3 of 12 still have lift, none burst, and 12.0 g is left in the tank."]
  tab.click("Redo")
  expect time(tab) == "12:00 a.m." and tab.count(css(".morning")) == 0
  tab.reload()
  expect time(tab) == "12:00 a.m." and tab.is_disabled("Undo")
}

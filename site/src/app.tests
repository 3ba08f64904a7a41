import test_tabs { becomes_true, css, wait }
import ./helpers {
  are_in_sight, are_in_the_room, ballroom, do_toasts_cover, doze, fill_each, go_to, heading, lift,
  middle_of, open_page, open_still_room, press_all, ribbons, status, tank, time,
}

with test_tabs

test "both parties' balloons are there, each on a ribbon" {
  tab = open_page()
  wait(1s)
  expect tab.count(css(".balloon")) == 12 and ribbons(tab) == 12
  expect tab.count(css(".balloon .rings")) == 6 and tab.count(css(".balloon .seven")) == 6
}

// Magenta has 1.3 g of lift, so its neck is 130 cm up, and its middle is 31 cm above that. An hour
// later it has 0.94 g, and is a little smaller.
test "a balloon is drawn at the height that its lift allows, and is lower after a doze" {
  tab = open_still_room()
  expect middle_of(tab, "Magenta").y.is_near(161.0, 3.0)
  doze(tab, 1)
  expect time(tab) == "1:00 a.m."
  wait(8s)
  expect middle_of(tab, "Magenta").y.is_near(123.0, 3.0)
}

test "a balloon keeps still without the vents, and wanders with them" {
  tab = open_still_room()
  start = middle_of(tab, "Magenta").x
  wait(5s)
  expect middle_of(tab, "Magenta").x.is_near(start, 2.0)
  tab.click("Vents")
  expect becomes_true(15s, () => not middle_of(tab, "Magenta").x.is_near(start, 20.0))
}

test "the vents start off for someone who asks for less motion" {
  tab = open_page(wants_less_motion: true)
  expect tab.attribute("Vents", "aria-pressed") == "false"
}

test "the night ends at six, and can be started again" {
  set_time_limit(120s)
  tab = open_still_room()
  doze(tab, 5)
  expect not tab.is_visible("Six o’clock")
  doze(tab, 1)
  expect tab.is_visible("Six o’clock") and tab.is_disabled("Doze an hour")
  expect tab.attribute(css(".sunlight"), "opacity") == "0.55"
  expect middle_of(tab, "Magenta").y < 40.0
  expect tab.texts(css(".tally"))
    == ["3 of 12 still have lift, none burst, and 12.0 g is left in the tank."]
  expect tab.texts(css("li.done")) == ["Stay until dawn (done)"]
  tab.click("Go back to midnight")
  expect time(tab) == "12:00 a.m." and not tab.is_visible("Six o’clock")
  expect middle_of(tab, "Magenta").y > 150.0
  expect tab.attribute("Vents", "aria-pressed") == "false"
}

test "twenty puffs at five o'clock keep them all up, and at six the night is over" {
  set_time_limit(120s)
  tab = open_still_room()
  doze(tab, 5)
  fill_each(tab, [
    ("Sage", 2), ("Silver", 3), ("Blush", 2), ("Lilac", 4), ("Cherry", 2), ("Lime", 3), ("Sky", 1),
    ("Lemon", 1), ("Magenta", 2),
  ])

  doze(tab, 1)
  tally: List<Text> = ["12 of 12 still have lift, none burst, and 2.0 g is left in the tank."]
  expect tab.texts(css(".tally")) == tally and tab.has_text(css("li.done"), "Keep them all up")
  press_all(tab, "enter")
  expect status(tab) == "It’s six o’clock, and too late for another puff." and tank(tab) == "2.0 g"

  tab.reload()
  expect tab.texts(css(".tally")) == tally
  expect tab.has_text(css(".toast"), "Welcome back. It’s six o’clock.")
  expect not tab.has_text(css("main"), "goes on")
}

test "puffs that were played with and let out again still keep them all up" {
  set_time_limit(120s)
  tab = open_still_room()
  doze(tab, 5)
  fill_each(tab, [("Gold", 5)])
  expect tank(tab) == "9.5 g"
  press_all(tab, "o enter enter enter enter")
  expect lift(tab) == "Can lift 1.2 g" and tank(tab) == "11.5 g"
  fill_each(tab, [
    ("Silver", 3), ("Blush", 2), ("Lilac", 4), ("Cherry", 2), ("Lime", 3), ("Sky", 1), ("Lemon", 1),
    ("Magenta", 2), ("Sage", 2),
  ])

  doze(tab, 1)
  expect tab.texts(css(".tally"))
    == ["12 of 12 still have lift, none burst, and 1.5 g is left in the tank."]
  expect tab.has_text(css("li.done"), "Keep them all up")
  expect tab.count(css(".toast"), showing: "Done: Keep them all up") == 1
  expect not do_toasts_cover(tab, ".dock, #room, header button")
  go_to(tab, "Gold")
  press_all(tab, "o enter")
  expect status(tab) == "It’s six o’clock, and too late for another puff." and tank(tab) == "1.5 g"
}

test "a phone gets a narrower room with eight balloons, and nothing spills out" {
  tab = open_page(each(320, 390), 780)
  tab.click("Badge")
  expect tab.count(css(".balloon")) == 8 and heading(tab).starts_with("Cherry ")
  expect not tab.overflows_horizontally(css("html"))
}

test "every button of the top bar is in sight on a phone that's 360 px wide" {
  tab = open_page(360, 740)
  boxes = tab.bounding_boxes(css("header button"))
  expect boxes.size == 8 and boxes.all(box => 0.0 <= box.x and box.x + box.width <= 360.0)
  expect boxes.all(box => box.y == boxes[0].y and box.width >= 32.0)
}

test "a phone on its side shows the tools without scrolling" {
  tab = open_page(800, 360)
  boxes = tab.bounding_boxes(css("[aria-label=Tools] button"))
  expect boxes.size == 5 and boxes.all(box => box.y + box.height <= 360.0)
}

test "at 844 by 390 the room is over 300 px high, and Redo fits a doze's room into it" {
  tab = open_still_room()
  doze(tab, 1)
  tab.click("Undo")
  expect time(tab) == "12:00 a.m."
  tab.resize(844, 390)
  tab.click("Redo")
  expect time(tab) == "1:00 a.m."
  expect are_in_the_room(tab, ".balloon, .ribbon, .name-badge")

  // The badge tool has the most to show.
  room = tab.bounding_box(ballroom)
  tab.click("Badge")
  expect room.height >= 300.0 and tab.bounding_box(ballroom) == room
  expect are_in_sight(
    tab,
    "#room, header button, [aria-label=Tools] :is(button, input, p)",
    844.0,
    390.0,
  )
  expect not tab.overflows_horizontally(css("html, [aria-label=Tools]"))
}

test "when the window narrows, every balloon stays in the room" {
  tab = open_still_room()
  tab.resize(500, 800)
  wait(3s)
  boxes = tab.bounding_boxes(css(".balloon"))
  expect boxes.size == 12 and boxes.all(box => 0.0 < box.x + box.width / 2.0 < 500.0)
}

test "turning a phone on its side and back leaves the balloons where they were" {
  tab = open_still_room(390, 800)
  wait(1s)
  before = middle_of(tab, "Magenta")
  tab.resize(800, 390)
  tab.resize(390, 800)
  expect middle_of(tab, "Magenta").x.is_near(before.x, 5.0)
}

test "the sound stays off once it's been switched off" {
  tab = open_page()
  expect tab.attribute("Sound", "aria-pressed") == "true"
  tab.click("Sound")
  tab.reload()
  expect tab.attribute("Sound", "aria-pressed") == "false"
}

test "the night waits while the tab is hidden" {
  tab = open_still_room()
  before = middle_of(tab, "Magenta")
  tab.hide()
  wait(10m)
  tab.show()
  wait(1s)
  expect time(tab) == "12:00 a.m."
  expect middle_of(tab, "Magenta").distance_to(before) < 1.0
}

test "the page stands up to someone who clicks and types at random" {
  set_time_limit(120s)
  tab = open_still_room()
  tab.run_random_steps(40)
}

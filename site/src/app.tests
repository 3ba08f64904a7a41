import test_tabs { becomes_true, css, wait }
import ./helpers {
  below, click_at, do_toasts_cover, doze, figures, fill_each, go_to, heading, lift, middle_of,
  open_page, open_still_room, press_all, ribbons, status, tank, time,
}

with test_tabs

test "both parties' balloons are there, each on a ribbon" {
  tab = open_page()
  wait(1s)
  expect tab.count(css(".balloon")) == 12 and ribbons(tab) == 12
  expect tab.count(css(".balloon .rings")) == 6 and tab.count(css(".balloon .seven")) == 6
}

// Magenta has 1.3 g of lift, so its neck is 130 cm up, and its middle is 31 cm above that. An hour
// later it has 0.94 g, and is a little smaller.
test "a balloon is drawn at the height that its lift allows, and is lower after a doze" {
  tab = open_still_room()
  expect middle_of(tab, "Magenta").y.is_near(161.0, 3.0)
  doze(tab, 1)
  expect time(tab) == "1:00 a.m."
  wait(8s)
  expect middle_of(tab, "Magenta").y.is_near(123.0, 3.0)
}

test "a balloon keeps still without the vents, and wanders with them" {
  tab = open_still_room()
  start = middle_of(tab, "Magenta").x
  wait(5s)
  expect middle_of(tab, "Magenta").x.is_near(start, 2.0)
  tab.click("Vents")
  expect becomes_true(15s, () => not middle_of(tab, "Magenta").x.is_near(start, 20.0))
}

test "the vents start off for someone who asks for less motion" {
  tab = open_page(wants_less_motion: true)
  expect tab.attribute("Vents", "aria-pressed") == "false"
}

test "the example in README.md goes as it says" {
  set_time_limit(120s)
  tab = open_still_room()
  tab.click("Helium")
  click_at(tab, middle_of(tab, "Cherry"))
  expect status(tab) == "Filled Cherry. It can lift 2.1 g." and tank(tab) == "11.5 g"
  wait(10s)
  expect figures(tab)[2] == "2.1 m"
  tab.click("Snip")
  click_at(tab, below(tab, "Cherry", 102.0))
  expect status(tab) == "Snipped 30 links into 11 and 19."
  expect becomes_true(20s, () => tab.has_text(css(".toast"), "Done: Snip one free"))
  expect heading(tab) == "Cherry from Otto’s birthday, against the ceiling"
}

test "the night ends at six, and can be started again" {
  set_time_limit(120s)
  tab = open_still_room()
  doze(tab, 5)
  expect not tab.is_visible("Six o’clock")
  doze(tab, 1)
  expect tab.is_visible("Six o’clock") and tab.is_disabled("Doze an hour")
  expect tab.attribute(css(".sunlight"), "opacity") == "0.55"
  expect middle_of(tab, "Magenta").y < 40.0
  expect tab.texts(css(".tally"))
    == ["3 of 12 still have lift, none burst, and 12.0 g is left in the tank."]
  expect tab.texts(css("li.done")) == ["Stay until dawn (done)"]
  tab.click("Go back to midnight")
  expect time(tab) == "12:00 a.m." and not tab.is_visible("Six o’clock")
  expect middle_of(tab, "Magenta").y > 150.0
  expect tab.attribute("Vents", "aria-pressed") == "false"
}

test "twenty puffs at five o'clock keep them all up, and at six the night is over" {
  set_time_limit(120s)
  tab = open_still_room()
  doze(tab, 5)
  fill_each(tab, [
    ("Sage", 2), ("Silver", 3), ("Blush", 2), ("Lilac", 4), ("Cherry", 2), ("Lime", 3), ("Sky", 1),
    ("Lemon", 1), ("Magenta", 2),
  ])

  doze(tab, 1)
  tally: List<Text> = ["12 of 12 still have lift, none burst, and 2.0 g is left in the tank."]
  expect tab.texts(css(".tally")) == tally and tab.has_text(css("li.done"), "Keep them all up")
  press_all(tab, "enter")
  expect status(tab) == "It’s six o’clock, and too late for another puff." and tank(tab) == "2.0 g"

  tab.reload()
  expect tab.texts(css(".tally")) == tally
  expect tab.has_text(css(".toast"), "Welcome back. It’s six o’clock.")
  expect not tab.has_text(css("main"), "goes on")
}

test "puffs that were played with and let out again still keep them all up" {
  set_time_limit(120s)
  tab = open_still_room()
  doze(tab, 5)
  fill_each(tab, [("Gold", 5)])
  expect tank(tab) == "9.5 g"
  press_all(tab, "o enter enter enter enter")
  expect lift(tab) == "Can lift 1.2 g" and tank(tab) == "11.5 g"
  fill_each(tab, [
    ("Silver", 3), ("Blush", 2), ("Lilac", 4), ("Cherry", 2), ("Lime", 3), ("Sky", 1), ("Lemon", 1),
    ("Magenta", 2), ("Sage", 2),
  ])

  doze(tab, 1)
  expect tab.texts(css(".tally"))
    == ["12 of 12 still have lift, none burst, and 1.5 g is left in the tank."]
  expect tab.has_text(css("li.done"), "Keep them all up")
  expect tab.count(css(".toast"), showing: "Done: Keep them all up") == 1
  expect not do_toasts_cover(tab, ".dock, #room, header button")
  go_to(tab, "Gold")
  press_all(tab, "o enter")
  expect status(tab) == "It’s six o’clock, and too late for another puff." and tank(tab) == "1.5 g"
}

test "the sound stays off once it's been switched off" {
  tab = open_page()
  expect tab.attribute("Sound", "aria-pressed") == "true"
  tab.click("Sound")
  tab.reload()
  expect tab.attribute("Sound", "aria-pressed") == "false"
}

test "the night waits while the tab is hidden" {
  tab = open_still_room()
  before = middle_of(tab, "Magenta")
  tab.hide()
  wait(10m)
  tab.show()
  wait(1s)
  expect time(tab) == "12:00 a.m."
  expect middle_of(tab, "Magenta").distance_to(before) < 1.0
}

test "the page stands up to someone who clicks and types at random" {
  set_time_limit(120s)
  tab = open_still_room()
  tab.run_random_steps(40)
}

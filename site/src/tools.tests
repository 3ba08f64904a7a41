import test_tabs { css, open_blank_tab, wait }
import ./helpers {
  are_in_sight, ballroom, below, click_at, figures, flight, lift, middle_of, open_still_room, point,
  press_all, give_puff, snip_sky, status, tank,
}
import ./picture { flipped }

with test_tabs

test "Cherry flies higher and longer for a fill, and what's let out doesn't go back in the tank" {
  set_time_limit(120s)
  tab = open_still_room()
  tab.click("Helium")
  expect tank(tab) == "12.0 g" and flight(tab) == "Flies until 4:00 a.m."
  give_puff(tab, "Fill", "Cherry")
  expect tank(tab) == "11.5 g" and status(tab) == "Filled Cherry. It can lift 2.1 g."
  expect lift(tab) == "Can lift 2.1 g" and flight(tab) == "Flies until 5:15 a.m."
  wait(10s)
  expect figures(tab)[2] == "2.1 m"

  click_at(tab, below(tab, "Cherry", 100.0))
  expect flight(tab) == "Flies past six."
  give_puff(tab, "Let out", "Cherry", times: 2)
  expect status(tab) == "Let a puff out of Cherry. It can lift 1.6 g."
  wait(10s)
  expect flight(tab) == "Flies until 4:00 a.m." and figures(tab)[2] == "1.6 m"
  expect tank(tab) == "11.0 g"
}

test "a refused puff isn't a step to undo, and a fresh start fills an empty tank" {
  set_time_limit(120s)
  tab = open_still_room()
  snip_sky(tab)
  tab.click("Helium")
  click_at(tab, below(tab, "Sky", 60.0))
  expect status(tab) == "An offcut has no balloon to take a puff." and tank(tab) == "12.0 g"

  point(tab, middle_of(tab, "Cherry"))
  for _ in 0..24 { press_all(tab, "f enter o enter") }
  expect tank(tab) == "0.0 g" and lift(tab) == "Can lift 1.6 g"
  press_all(tab, "f enter")
  expect status(tab) == "The tank is empty." and lift(tab) == "Can lift 1.6 g"
  tab.click("Undo")
  expect tank(tab) == "0.0 g" and lift(tab) == "Can lift 2.1 g"
  tab.click("Undo")
  expect tank(tab) == "0.5 g" and lift(tab) == "Can lift 1.6 g"
  tab.click("Start over")
  expect tank(tab) == "12.0 g"
}

test "a finger that's held on a balloon, and then drawn over others, gives one puff" {
  tab = open_still_room()
  tab.click("Helium")
  (cherry, sky) = (flipped(middle_of(tab, "Cherry")), flipped(middle_of(tab, "Sky")))
  tab.finger_down(ballroom, cherry.x, cherry.y)
  wait(2s)
  tab.finger_move(ballroom, sky.x, sky.y)
  tab.finger_up()
  expect tank(tab) == "11.5 g" and status(tab) == "Filled Cherry. It can lift 2.1 g."
}

test "on a phone Enter gives one puff however long it's held, and all of the tool is in sight" {
  tab = open_blank_tab()
  tab.resize(360, 740)
  tab.visit("/")
  while not tab.is_focused(ballroom) { tab.press("tab") }
  tab.press("5")
  expect tank(tab) == "8.0 g"
  tab.key_down("enter")
  for _ in 0..3 { tab.key_repeat("enter") }
  tab.key_up("enter")
  for (width, height) in [(360, 740), (844, 390)] {
    tab.resize(width, height)
    expect tank(tab) == "7.5 g" and tab.bounding_box(ballroom).height >= 300.0
    parts = "[aria-label=Tools] :is(button, .tank-figure, p)"
    expect tab.count(css(parts)) == 9 and are_in_sight(tab, parts, F64(width), F64(height))
    expect not tab.overflows_horizontally(css("html, [aria-label=Tools], .tools button"))
  }
}

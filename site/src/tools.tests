import test_tabs { css, wait }
import ./helpers {
  ballroom, below, click_at, figures, fill_each, flight, give_puff, go_to, heading, lift, middle_of,
  open_page, open_still_room, point, press_all, snip_sky, status, tank,
}
import ./picture { flipped }
import ./rules/vector { Vector }

with test_tabs

test "Cherry flies higher and longer for a fill, and what's let out goes back in the tank" {
  set_time_limit(120s)
  tab = open_still_room()
  tab.click("Helium")
  expect tank(tab) == "12.0 g" and flight(tab) == "Flies until 4:00 a.m."
  give_puff(tab, "Fill", "Cherry")
  expect tank(tab) == "11.5 g" and status(tab) == "Filled Cherry. It can lift 2.1 g."
  expect lift(tab) == "Can lift 2.1 g" and flight(tab) == "Flies until 5:15 a.m."
  wait(10s)
  expect figures(tab)[2] == "2.1 m"

  click_at(tab, below(tab, "Cherry", 100.0))
  expect flight(tab) == "Flies past six."
  expect tank(tab) == "11.0 g"
  give_puff(tab, "Let out", "Cherry")
  expect tank(tab) == "11.5 g" and flight(tab) == "Flies until 5:15 a.m."
  expect status(tab) == "0.5 g went back into the tank. Cherry can lift 2.1 g."
  give_puff(tab, "Let out", "Cherry")
  expect status(tab) == "0.5 g went back into the tank. Cherry can lift 1.6 g."
  wait(10s)
  expect flight(tab) == "Flies until 4:00 a.m." and figures(tab)[2] == "1.6 m"
  expect tank(tab) == "12.0 g"
}

test "Pearl leaves the ceiling to give back what Lilac took, and Lilac keeps it" {
  set_time_limit(120s)
  tab = open_still_room()
  fill_each(tab, [("Lilac", 4)])
  expect lift(tab) == "Can lift 2.4 g" and tank(tab) == "10.0 g"
  give_puff(tab, "Let out", "Pearl", times: 3)
  expect lift(tab) == "Can lift 1.6 g" and flight(tab) == "Flies until 3:12 a.m."
  go_to(tab, "Lilac")
  expect lift(tab) == "Can lift 2.4 g" and tank(tab) == "11.5 g"
  wait(12s)
  go_to(tab, "Pearl")
  expect heading(tab).ends_with("in midair") and figures(tab)[2] == "1.6 m"
}

test "letting out is one step for Undo and Redo, and is kept at once" {
  tab = open_still_room()
  give_puff(tab, "Fill", "Sky", times: 2)
  give_puff(tab, "Let out", "Cherry")
  expect lift(tab) == "Can lift 1.1 g" and tank(tab) == "11.5 g"
  tab.click("Undo")
  expect lift(tab) == "Can lift 1.6 g" and tank(tab) == "11.0 g"
  tab.click("Redo")
  tab.reload()
  tab.click("Helium")
  expect tab.has_text(css(".toast"), "The night goes on.") and heading(tab).starts_with("Cherry")
  expect lift(tab) == "Can lift 1.1 g" and tank(tab) == "11.5 g"
}

// Lime has 2.15 g to lose before it's limp, less what has leaked.
test "the notice says when less than a whole puff went back, and such a tank is kept" {
  set_time_limit(120s)
  tab = open_still_room()
  press_all(tab, "o enter")
  expect status(tab) == "The tank is full, so that puff was lost to the air. Cherry can lift 1.1 g."
  expect tank(tab) == "12.0 g"

  go_to(tab, "Lime")
  press_all(tab, "enter enter enter enter")
  fill_each(tab, [("Sky", 1)])
  go_to(tab, "Lime")
  press_all(tab, "o enter")
  expect status(tab) == "0.1 g went back into the tank. Lime weighs 1.3 g."
  tab.reload()
  press_all(tab, "o")
  expect tank(tab) == "11.6 g"
  press_all(tab, "enter")
  expect status(tab) == "Only 0.4 g went back, and the tank is full. Cherry can lift 0.6 g."
  expect tank(tab) == "12.0 g"
}

test "a tank that has less than a whole puff fills nothing, and is kept as it is" {
  set_time_limit(120s)
  tab = open_still_room()
  go_to(tab, "Lime")
  press_all(tab, "o enter enter enter enter")
  fill_each(tab, [("Lilac", 7), ("Sage", 5), ("Magenta", 5), ("Cherry", 4), ("Silver", 3)])
  expect tank(tab) == "0.0 g"
  go_to(tab, "Lime")
  press_all(tab, "o enter")
  expect status(tab) == "0.1 g went back into the tank. Lime weighs 1.3 g."
  press_all(tab, "f enter")
  expect status(tab) == "The tank has less than a whole puff."
  expect lift(tab) == "Weighs 1.3 g" and tank(tab) == "0.1 g"
  tab.reload()
  press_all(tab, "f")
  go_to(tab, "Lime")
  expect lift(tab) == "Weighs 1.3 g" and tank(tab) == "0.1 g"
}

expect what_went_back(0, false) == "Too little came out for any to go back into the tank."

test "Lemon's puff fills Sky once the tank is empty, and a refused one isn't a step to undo" {
  set_time_limit(120s)
  tab = open_still_room()
  snip_sky(tab)
  tab.click("Helium")
  click_at(tab, below(tab, "Sky", 60.0))
  expect status(tab) == "An offcut has no balloon to take a puff." and tank(tab) == "12.0 g"

  fill_each(tab, [("Lilac", 7), ("Lime", 6), ("Sage", 5), ("Magenta", 5), ("Cherry", 1)])
  expect tank(tab) == "0.0 g"
  give_puff(tab, "Fill", "Sky")
  expect status(tab) == "The tank is empty." and lift(tab) == "Can lift 2.5 g"
  give_puff(tab, "Let out", "Lemon")
  expect tank(tab) == "0.5 g" and lift(tab) == "Can lift 2.8 g"
  give_puff(tab, "Fill", "Sky", times: 2)
  expect status(tab) == "The tank is empty."
  expect tank(tab) == "0.0 g" and lift(tab) == "Can lift 3.0 g"
  tab.click("Undo")
  expect tank(tab) == "0.5 g" and lift(tab) == "Can lift 2.5 g"
  tab.click("Undo")
  expect tank(tab) == "0.0 g"

  // A fresh start fills it again.
  tab.click("Start over")
  expect tank(tab) == "12.0 g"
}

test "a finger that's held on a balloon, and then drawn over others, gives one puff" {
  tab = open_still_room()
  tab.click("Helium")
  (cherry, sky) = (flipped(middle_of(tab, "Cherry")), flipped(middle_of(tab, "Sky")))
  tab.finger_down(ballroom, cherry.x, cherry.y)
  wait(2s)
  tab.finger_move(ballroom, sky.x, sky.y)
  tab.finger_up()
  expect tank(tab) == "11.5 g" and status(tab) == "Filled Cherry. It can lift 2.1 g."
}

test "on a phone Enter gives one puff however long it's held" {
  tab = open_page(360, 740)
  while not tab.is_focused(ballroom) { tab.press("tab") }
  tab.press("5")
  expect tank(tab) == "8.0 g"
  tab.key_down("enter")
  for _ in 0..3 { tab.key_repeat("enter") }
  tab.key_up("enter")
  expect tank(tab) == "7.5 g"
}

test "a phone's tank is full after 24 puffs out and back, and a notice keeps a figure with its unit" {
  set_time_limit(120s)
  tab = open_still_room(360, 740)
  for _ in 0..24 { press_all(tab, "f enter o enter") }
  expect tank(tab) == "8.0 g" and lift(tab) == "Can lift 1.6 g"
  tab.resize(844, 390)
  fill_each(tab, [("Lemon", 1)])

  // Unlike `texts`, `screen` tells a no-break space from a plain one.
  expect tab.screen().contains("Filled Lemon. It can lift 3.8\u{a0}g, and one more puff")
  tab.click("Helium")
  expect tab.screen().contains("one puff of 0.5\u{a0}g.")
  tab.click("Fetch Pearl or Lemon")
  expect tab.screen().contains("at least 50\u{a0}cm below")
}

test "Lemon looks tight and then bursts, which Undo takes back, and Redo and a reload keep" {
  set_time_limit(120s)
  tab = open_still_room()
  expect tab.count(css(".tight, .scrap")) == 0
  give_puff(tab, "Fill", "Lemon")
  expect lift(tab) == "Can lift 3.8 g" and tab.count(css("[data-name=Lemon] .tight")) == 1
  expect flight(tab) == "Flies past six. One more puff would burst it."
  expect status(tab) == "Filled Lemon. It can lift 3.8 g, and one more puff would burst it."
  give_puff(tab, "Fill", "Lemon")
  expect status(tab) == "Lemon burst, and its helium is lost." and tank(tab) == "11.0 g"
  expect tab.count(css("[data-name=Lemon] .scrap")) == 1 and tab.count(css(".tight")) == 0
  wait(5s)
  expect heading(tab) == "Lemon from Otto’s birthday, burst" and flight(tab) == ""
  expect lift(tab) == "Weighs 3.0 g" and figures(tab)[1..] == ["0.0 g", "0.0 m", "0 of 18"]
  give_puff(tab, "Fill", "Lemon")
  expect status(tab) == "That one has burst, and a scrap holds no helium." and tank(tab) == "11.0 g"

  tab.click("Undo")
  expect lift(tab) == "Can lift 3.8 g" and tank(tab) == "11.5 g" and tab.count(css(".scrap")) == 0
  tab.click("Redo")
  tab.reload()
  tab.click("Helium")
  point(tab, middle_of(tab, "Lemon"))
  expect heading(tab).ends_with("burst") and figures(tab)[3] == "0 of 18" and tank(tab) == "11.0 g"
}

test "a scrap hangs from Sky without counting as a spent balloon, until Sky is let out" {
  set_time_limit(120s)
  tab = open_still_room()
  press_all(tab, "3 right right up up enter")
  point(tab, middle_of(tab, "Lemon"))
  press_all(tab, "enter")
  expect status(tab) == "Snipped 18 links into 3 and 15."
  wait(4s)
  tab.click("Tie")
  for name in ["Sky", "Lemon"] { click_at(tab, middle_of(tab, name)) }
  wait(2s)
  give_puff(tab, "Fill", "Sky", times: 3)
  give_puff(tab, "Fill", "Lemon", times: 2)
  wait(20s)
  point(tab, middle_of(tab, "Sky"))
  expect heading(tab).ends_with("against the ceiling") and figures(tab)[1] == "3.6 g"
  expect (middle_of(tab, "Sky").y - middle_of(tab, "Lemon").y).is_near(40.0 + 60.0 + 13.0, 3.0)
  expect tab.texts(css("li.done")) == ["Snip one free (done)"]

  give_puff(tab, "Let out", "Sky", times: 2)
  wait(10s)
  expect figures(tab)[2] == "0.6 m" and middle_of(tab, "Lemon").y < 10.0
}

test "a scrap can't be batted, but the ribbon that it lies on can be snipped and led" {
  set_time_limit(120s)
  tab = open_still_room()
  press_all(tab, "3 right right right up up up enter 5 enter enter")
  wait(5s)
  scrap = middle_of(tab, "Lemon")
  press_all(tab, "1 enter")
  expect status(tab) == "That one has burst, and a scrap can’t be batted."
  point(tab, scrap + Vector { x: -60.0, y: -20.0 })
  tab.pointer_down()
  point(tab, scrap + Vector { x: 60.0, y: 20.0 })
  tab.pointer_up()
  wait(1s)
  expect middle_of(tab, "Lemon").distance_to(scrap) < 0.5

  point(tab, scrap + Vector { y: 8.0 })
  tab.pointer_down()
  point(tab, scrap + Vector { y: 150.0 })
  wait(2s)
  expect middle_of(tab, "Lemon").y > 100.0
  tab.pointer_up()
  press_all(tab, "3 enter")
  expect status(tab) == "Snipped 2 links into 1 and 1."
}

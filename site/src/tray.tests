import test_tabs { css, wait }
import ./helpers {
  ballroom, click_at, middle_of, names, open_still_room, place_drawn, ribbons, status,
}

with test_tabs

// Lemon's ribbon is 180 cm long, and its middle is 38 cm above that.
test "a brass badge with a name of one's own moors a balloon, until it's snipped off" {
  tab = open_still_room()
  tab.click("Badge")
  tab.type("Name on the badge", " Zoë ")
  tab.click("Brass 4\u{a0}g")
  click_at(tab, middle_of(tab, "Lemon"))
  expect status(tab) == "Hung “Zoë” on Lemon’s ribbon."
  expect names(tab) == ["Ines", "Otto", "Zoë"] and tab.value("Name on the badge") == ""
  wait(8s)
  expect middle_of(tab, "Lemon").y.is_near(218.0, 15.0)

  tab.click("Snip")
  click_at(tab, place_drawn(tab, ".stock-brass"))
  expect status(tab) == "Took off the badge that says “Zoë”."
  expect names(tab) == ["Ines", "Otto"] and ribbons(tab) == 12
}

test "blank badges get the guests' names, and one that has no room keeps its name for later" {
  tab = open_still_room()
  tab.click("Badge")
  tab.type("Name on the badge", "  ")
  for _ in 0..4 { click_at(tab, middle_of(tab, "Sky")) }
  expect status(tab) == "That end has no room for another badge."
  click_at(tab, middle_of(tab, "Cherry"))
  expect names(tab) == ["Ines", "Otto", "Aunt Bea", "Mo", "Grandpa", "Priya"]
}

test "two badges on one end hang one below the other, and Undo takes back each in turn" {
  tab = open_still_room()
  tab.click("Badge")
  tab.click("Paper 0.4\u{a0}g")
  for _ in 0..2 { click_at(tab, middle_of(tab, "Lemon")) }
  boxes = tab.bounding_boxes(css(".name-badge"))
  expect boxes[2].y + boxes[2].height <= boxes[3].y
  tab.click("Undo")
  expect names(tab) == ["Ines", "Otto", "Aunt Bea"]
  tab.click("Undo")
  expect names(tab) == ["Ines", "Otto"] and tab.is_disabled("Undo")
}

test "a typed name uses up no guest, and the guests' names go round again" {
  tab = open_still_room()
  tab.click("Badge")
  tab.type("Name on the badge", "Christabella Rose")
  tab.press_in(ballroom, "enter")
  for _ in 0..9 {
    tab.press_in(ballroom, "right")
    tab.press_in(ballroom, "enter")
  }

  expect names(tab)[2..].join(", ")
    == "Christabella, Aunt Bea, Mo, Grandpa, Priya, The DJ, Tom, Yuki, Plus One, Aunt Bea"
}

test "the scissors take off Otto's badge when it's picked, and leave a newer one beside it" {
  tab = open_still_room()
  tab.click("Badge")
  tab.type("Name on the badge", "Zoë")
  click_at(tab, middle_of(tab, "Magenta"))
  tab.click("Snip")
  click_at(tab, place_drawn(tab, ".stock-paper"))
  expect status(tab) == "Took off the badge that says “Otto”." and names(tab) == ["Ines", "Zoë"]
}

// Sky's end lies on the floor, where badges make a row, and Lemon's hangs, where they make a
// column.
test "whichever badge is picked is the one that comes off, and Undo puts it back" {
  set_time_limit(120s)
  tab = open_still_room()
  tab.click("Badge")
  tab.click("Paper 0.4\u{a0}g")
  balloon = each("Sky", "Lemon")
  for _ in 0..3 { click_at(tab, middle_of(tab, balloon)) }
  tab.click("Snip")
  all = names(tab)
  for picked in all {
    tab.click(css(".name-badge", text: picked))
    expect names(tab) == all.filter(name => name != picked)
    tab.click("Undo")
    expect names(tab) == all
  }
}

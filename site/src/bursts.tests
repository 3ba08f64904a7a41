import test_tabs { BrowserTab, css, wait }
import ./helpers {
  fill_each, give_puff, lift, middle_of, open_page, open_still_room, place_drawn, press_all, status,
  tank,
}

with test_tabs

const yellow = css(".shreds[fill='#f7d832'] .shred")
const cream = css(".shreds[fill='#f3ecdf'] .shred")

fn shreds(tab: BrowserTab) -> Int { tab.count(css(".shred")) }

test "Lemon bursts in yellow shreds that are soon gone, and none of its helium comes back" {
  set_time_limit(120s)
  tab = open_still_room()
  give_puff(tab, "Fill", "Lemon")
  give_puff(tab, "Let out", "Lemon")
  expect lift(tab) == "Can lift 3.3 g" and tab.count(css(".tight")) == 0 and tank(tab) == "12.0 g"
  press_all(tab, "f enter")
  expect shreds(tab) == 0
  middle = middle_of(tab, "Lemon")
  press_all(tab, "enter")
  expect tab.count(yellow) == 13 and shreds(tab) == 13 and tank(tab) == "11.0 g"
  expect place_drawn(tab, ".shreds").distance_to(middle) < 2.0
  width = tab.bounding_box(css(".shreds")).width
  wait(400ms)
  expect tab.bounding_box(css(".shreds")).width > 2.0 * width
  wait(550ms)
  expect shreds(tab) == 0

  press_all(tab, "o enter")
  expect status(tab) == "That one has burst, and a scrap holds no helium."
  expect tank(tab) == "11.0 g" and shreds(tab) == 0
  for (step, scraps) in [("Undo", 0), ("Redo", 1)] {
    tab.click(step)
    expect tab.count(css(".balloon .scrap")) == scraps and shreds(tab) == 0
  }
}

test "shreds that are in the air don't outlast an Undo, a fresh start or a reload" {
  set_time_limit(120s)
  tab = open_still_room()
  fill_each(tab, [("Lemon", 2)])
  expect shreds(tab) == 13
  step = each("Undo", "Start over", "reload")
  if step == "reload" { tab.reload() } else { tab.click(step) }
  expect shreds(tab) == 0
}

test "two bursts close together each have their own shreds, for their own time" {
  set_time_limit(120s)
  tab = open_still_room()
  fill_each(tab, [("Pearl", 1), ("Lemon", 2)])
  wait(400ms)
  give_puff(tab, "Fill", "Pearl")
  expect tab.count(yellow) == 13 and tab.count(cream) == 13
  wait(500ms)
  expect tab.count(yellow) == 0 and tab.count(cream) == 13
}

test "someone who asks for less motion gets the scrap without the shreds" {
  tab = open_page(wants_less_motion: true)
  fill_each(tab, [("Lemon", 2)])
  expect tab.count(css(".balloon .scrap")) == 1 and shreds(tab) == 0
}

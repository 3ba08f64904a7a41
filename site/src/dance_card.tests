import test_tabs { BrowserTab, becomes_true, css, wait }
import ./helpers {
  below, click_at, doze, give_puff, go_to, heading, lift, middle_of, open_page, open_still_room,
  point, press_all, ribbons, score, snip_sky, status, tank,
}
import ./rules/vector { Vector }

with test_tabs

fn hit_the_mirror_ball(tab: BrowserTab) {
  click_at(tab, middle_of(tab, "Cherry") + Vector { x: 4.0, y: -15.0 })
  wait(3s)
}

test "a feat is ticked off once, and stays so after a fresh start and a reload" {
  tab = open_still_room()
  expect score(tab) == ["0 of 10"] and tab.count(css(".spots")) == 0
  hit_the_mirror_ball(tab)
  expect tab.count(css(".spots")) == 1 and tab.count(css(".toast")) == 1
  expect tab.has_text(css(".toast"), "Done: Hit the mirror ball")
  tab.click("Start over")
  tab.reload()
  expect score(tab) == ["1 of 10"] and tab.texts(css("li.done")) == ["Hit the mirror ball (done)"]
  hit_the_mirror_ball(tab)
  expect tab.count(css(".spots")) == 1 and tab.count(css(".toast"), showing: "Done") == 0
}

test "the last feat fills the card" {
  tab = open_still_room()
  others = Feat.all.filter(feat => feat != :sparkle)
  tab.store(:local, "dance-card", json.encode(DanceCard { done: others }))
  expect score(tab) == ["9 of 10"]
  hit_the_mirror_ball(tab)
  expect score(tab) == ["10 of 10"] and tab.has_text(css(".toast"), "Your dance card is full.")
}

test "play goes on when nothing can be saved" {
  tab = open_still_room()
  tab.set_storage_full(true)
  hit_the_mirror_ball(tab)
  expect tab.count(css(".toast"), showing: "Done") == 1 and score(tab) == ["1 of 10"]
}

test "pressing a feat gives its tip" {
  tab = open_page()
  tab.click("Mix the two parties")
  expect status(tab) == "Tie a wedding balloon to a birthday one."
}

test "a feat is ticked off only once it has lasted its time, and two don't fill the card" {
  tab = open_still_room()
  tab.store(:local, "dance-card", json.encode(DanceCard { done: [:see_dawn] }))
  tab.click("Snip")
  click_at(tab, below(tab, "Cherry", 140.0))
  expect becomes_true(10s, () => heading(tab).ends_with("against the ceiling"))
  wait(1s)
  expect score(tab) == ["1 of 10"]
  expect becomes_true(5s, () => score(tab) == ["2 of 10"])
  expect tab.count(css(".toast")) == 1 and tab.has_text(css(".toast"), "Done: Snip one free")
}

fn is_at_the_ceiling(tab: BrowserTab, name: Str) -> Bool {
  go_to(tab, name)
  heading(tab).ends_with("against the ceiling")
}

test "Lemon isn't snipped free by a trim after it's been batted down" {
  set_time_limit(120s)
  tab = open_still_room()
  go_to(tab, "Lemon")
  press_all(tab, "end shift+down")
  wait(1s)
  press_all(tab, "3 enter")
  expect status(tab) == "Snipped 18 links into 17 and 1."
  wait(15s)
  expect is_at_the_ceiling(tab, "Lemon") and score(tab) == ["0 of 10"]
}

test "Cherry isn't snipped free once it can lift its whole ribbon" {
  set_time_limit(120s)
  tab = open_still_room()
  give_puff(tab, "Fill", "Cherry", times: 4)
  expect lift(tab) == "Can lift 3.6 g"
  tab.click("Snip")
  click_at(tab, below(tab, "Cherry", 100.0))
  expect status(tab).starts_with("Snipped 30 links")
  wait(20s)
  expect is_at_the_ceiling(tab, "Cherry") and score(tab) == ["0 of 10"]
}

test "Sky is snipped free of the ribbon that held it down" {
  set_time_limit(120s)
  tab = open_still_room()
  snip_sky(tab)
  expect becomes_true(20s, () => score(tab) == ["1 of 10"])
  expect is_at_the_ceiling(tab, "Sky") and tab.texts(css("li.done")) == ["Snip one free (done)"]
}

// About 3.2 g of Sky's ribbon would have hung from it at the ceiling.
test "Sky's cut stays canceled when the fills that canceled it are let out again" {
  set_time_limit(120s)
  tab = open_still_room()
  snip_sky(tab)
  press_all(tab, "f enter enter")
  expect lift(tab) == "Can lift 3.5 g"
  press_all(tab, "o enter enter")
  expect lift(tab) == "Can lift 2.5 g"
  wait(20s)
  expect is_at_the_ceiling(tab, "Sky") and score(tab) == ["0 of 10"]
}

test "Sky's cut counts again when the fill that canceled it is undone" {
  set_time_limit(120s)
  tab = open_still_room()
  snip_sky(tab)
  press_all(tab, "f enter enter ctrl+z")
  expect lift(tab) == "Can lift 3.0 g"
  expect becomes_true(20s, () => tab.texts(css("li.done")) == ["Snip one free (done)"])
}

test "a cut that's undone earns nothing until it's redone" {
  set_time_limit(120s)
  tab = open_still_room()
  snip_sky(tab)
  tab.click("Undo")
  wait(20s)
  expect ribbons(tab) == 12 and score(tab) == ["0 of 10"]
  tab.click("Redo")
  expect becomes_true(20s, () => tab.texts(css("li.done")) == ["Snip one free (done)"])
  expect is_at_the_ceiling(tab, "Sky")
}

test "Lilac is brought back from limp by its third fill, and not before" {
  set_time_limit(120s)
  tab = open_still_room()
  doze(tab, 4)
  give_puff(tab, "Let out", "Lilac")
  expect lift(tab) == "Weighs 1.3 g"
  expect status(tab) == "That one is limp, with nothing more to let out."
  give_puff(tab, "Fill", "Lilac", times: 2)
  wait(1s)
  expect lift(tab) == "Weighs 0.3 g" and score(tab) == ["0 of 10"]
  expect status(tab) == "Filled Lilac. It weighs 0.3 g."
  give_puff(tab, "Fill", "Lilac")
  expect lift(tab) == "Can lift 0.2 g" and tank(tab) == "10.5 g"
  expect tab.texts(css("li.done")) == ["Bring one back (done)"]
}

test "Undo doesn't count as bringing one back, and a puff that's undone at once still does" {
  tab = open_still_room()
  point(tab, middle_of(tab, "Lilac"))
  press_all(tab, "o enter ctrl+z f enter ctrl+z")
  wait(1s)
  expect score(tab) == ["0 of 10"]
  press_all(tab, "o enter f enter ctrl+z")
  expect lift(tab) == "Weighs 0.1 g" and score(tab) == ["1 of 10"]
}

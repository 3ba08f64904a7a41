import test_tabs { BrowserTab, becomes_true, css, open_tab, wait }
import ./helpers { below, click_at, heading, middle_of, open_still_room, status }
import ./rules/vector { Vector }

with test_tabs

fn score(tab: BrowserTab) -> List<Text> { tab.texts(css("[aria-label='Dance card'] small")) }

fn hit_the_mirror_ball(tab: BrowserTab) {
  click_at(tab, middle_of(tab, "Cherry") + Vector { x: 4.0, y: -15.0 })
  wait(3s)
}

test "a feat is ticked off once, and stays so after a fresh start and a reload" {
  tab = open_still_room()
  expect score(tab) == ["0 of 8"] and tab.count(css(".spots")) == 0
  hit_the_mirror_ball(tab)
  expect tab.count(css(".spots")) == 1 and tab.count(css(".toast")) == 1
  expect tab.has_text(css(".toast"), "Done: Hit the mirror ball")
  tab.click("Start over")
  tab.reload()
  expect score(tab) == ["1 of 8"] and tab.texts(css("li.done")) == ["Hit the mirror ball (done)"]
  hit_the_mirror_ball(tab)
  expect tab.count(css(".spots")) == 1 and tab.count(css(".toast"), showing: "Done") == 0
}

test "the last feat fills the card" {
  tab = open_still_room()
  others = Feat.all.filter(feat => feat != :sparkle)
  tab.store(:local, "dance-card", json.encode(DanceCard { done: others }))
  expect score(tab) == ["7 of 8"]
  hit_the_mirror_ball(tab)
  expect score(tab) == ["8 of 8"] and tab.has_text(css(".toast"), "Your dance card is full.")
}

test "play goes on when nothing can be saved" {
  tab = open_still_room()
  tab.set_storage_full(true)
  hit_the_mirror_ball(tab)
  expect tab.count(css(".toast"), showing: "Done") == 1 and score(tab) == ["1 of 8"]
}

test "pressing a feat gives its tip" {
  tab = open_tab("/")
  tab.click("Mix the two parties")
  expect status(tab) == "Tie a wedding balloon to a birthday one."
}

test "a feat is ticked off only once it has lasted its time, and two don't fill the card" {
  tab = open_still_room()
  tab.store(:local, "dance-card", json.encode(DanceCard { done: [:see_dawn] }))
  tab.click("Snip")
  click_at(tab, below(tab, "Cherry", 140.0))
  expect becomes_true(10s, () => heading(tab).ends_with("against the ceiling"))
  wait(1s)
  expect score(tab) == ["1 of 8"]
  expect becomes_true(5s, () => score(tab) == ["2 of 8"])
  expect tab.count(css(".toast")) == 1 and tab.has_text(css(".toast"), "Done: Snip one free")
}

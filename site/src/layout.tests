// Where the parts of the page lie, in windows of many sizes.
import json
import test_tabs { BoundingBox, BrowserTab, css, wait }
import ./helpers {
  are_in_sight, are_in_the_room, ballroom, do_toasts_cover, doze, heading, is_inside, keeping,
  middle_of, open_page, open_still_room, press_all, status, tank, tap_at, time,
}
import ./rules/aftermath
import ./rules/feats { Feat }
import ./rules/room { Room }
import ./tools { Tool }

with test_tabs

// The narrowest and the shortest of each layout, those where messages have the least space, and
// some common ones.
const windows = [
  (320, 240), (320, 454), (320, 568), (320, 711), (320, 791), (360, 520), (360, 681), (360, 740),
  (427, 267), (540, 240), (568, 320), (640, 360), (667, 375), (680, 900), (681, 536), (700, 500),
  (701, 360), (768, 1024), (844, 290), (844, 390), (1020, 535), (1021, 400), (1021, 700),
  (1221, 600), (1280, 800), (1920, 1080),
]

// The room, the top bar and the dock.

test "the tools stand beside the room in just the windows of a phone that's on its side" {
  tab = open_still_room()
  for (width, height, are_beside) in [
    (804, 535, true), (540, 350, true), (1020, 400, true),
    (802, 535, false), (804, 536, false), (539, 350, false), (1021, 400, false),
  ] {
    tab.resize(width, height)
    (room, tools) = (tab.bounding_box(ballroom), tab.bounding_box(css("[aria-label=Tools]")))
    expect (tools.x + tools.width <= room.x) == are_beside
    expect (tools.y >= room.y + room.height) != are_beside
  }
}

test "the tools lose their icons on a sideways phone that's 345 px high or less" {
  tab = open_still_room()
  for (height, have_icons) in [(346, true), (345, false)] {
    tab.resize(600, height)
    expect tab.is_visible(css(".tools svg")) == have_icons
  }
}

test "a phone gets a narrower room with eight balloons, and nothing spills out" {
  tab = open_page(each(320, 390), 780)
  tab.click("Badge")
  expect tab.count(css(".balloon")) == 8 and heading(tab).starts_with("Cherry ")
  expect not tab.overflows_horizontally(css("html"))
}

test "every button of the top bar is in sight on a phone that's 360 px wide" {
  tab = open_page(360, 740)
  boxes = tab.bounding_boxes(css("header button"))
  expect boxes.size == 8 and boxes.all(box => 0.0 <= box.x and box.x + box.width <= 360.0)
  expect boxes.all(box => box.y == boxes[0].y and box.width >= 32.0)
}

test "a phone on its side shows the tools without scrolling" {
  tab = open_page(800, 360)
  boxes = tab.bounding_boxes(css("[aria-label=Tools] button"))
  expect boxes.size == 5 and boxes.all(box => box.y + box.height <= 360.0)
}

test "at 844 by 390 the room is over 300 px high, and Redo fits a doze's room into it" {
  tab = open_still_room()
  doze(tab, 1)
  tab.click("Undo")
  expect time(tab) == "12:00 a.m."
  tab.resize(844, 390)
  tab.click("Redo")
  expect time(tab) == "1:00 a.m."
  expect are_in_the_room(tab, ".balloon, .ribbon, .name-badge")

  // The badge tool has the most to show.
  room = tab.bounding_box(ballroom)
  tab.click("Badge")
  expect room.height >= 300.0 and tab.bounding_box(ballroom) == room
  expect are_in_sight(
    tab,
    "#room, header button, [aria-label=Tools] :is(button, input, p)",
    844.0,
    390.0,
  )
  expect not tab.overflows_horizontally(css("html, [aria-label=Tools]"))
}

test "when the window narrows, every balloon stays in the room" {
  tab = open_still_room()
  tab.resize(500, 800)
  wait(3s)
  boxes = tab.bounding_boxes(css(".balloon"))
  expect boxes.size == 12 and boxes.all(box => 0.0 < box.x + box.width / 2.0 < 500.0)
}

test "turning a phone on its side and back leaves the balloons where they were" {
  tab = open_still_room(390, 800)
  wait(1s)
  before = middle_of(tab, "Magenta")
  tab.resize(800, 390)
  tab.resize(390, 800)
  expect middle_of(tab, "Magenta").x.is_near(before.x, 5.0)
}

test "all of the Helium tool is in sight after a puff, on a phone that's held either way" {
  tab = open_page(360, 740)
  press_all(tab, "5 enter")
  for (width, height) in [(360, 740), (844, 390)] {
    tab.resize(width, height)
    expect tank(tab) == "7.5 g" and tab.bounding_box(ballroom).height >= 300.0
    parts = "[aria-label=Tools] :is(button, .tank-figure, p)"
    expect tab.count(css(parts)) == 9 and are_in_sight(tab, parts, F64(width), F64(height))
    expect not tab.overflows_horizontally(css("html, [aria-label=Tools], .tools button"))
  }
}

test "all ten feats are in sight in a small laptop's window" {
  tab = open_page()
  width = each(1021, 1181)
  tab.resize(width, 700)
  expect tab.count(css("li")) == 10 and are_in_sight(tab, "li", F64(width), 700.0)
}

// Notices, hints and tips, which are below the tools.

// Words can spill out of their paragraph's box, but not out of their span's.
const words = "[aria-label=Tools] [role=status] span"

// Whether the words are all inside the toolbox, with nothing else in the same place.
fn can_be_read(tab: BrowserTab) -> Bool {
  box = tab.bounding_box(css(words))
  others = "header, .stage, button, input, .tank-figure, .readout, [aria-label='Dance card']"
  is_inside(box, tab.bounding_box(css("[aria-label=Tools]")))
    and not tab.bounding_boxes(css(others)).any(other => other.overlaps(box))
}

test "on an upright phone, the warning before a burst and the hints can be read" {
  width = each(360, 320, 375, 390, 430)
  tab = open_still_room(width, 740, has_touch: true)
  for tool in ["Badge", "Helium"] {
    tab.tap(tool)
    expect can_be_read(tab) and are_in_sight(tab, words, F64(width), 740.0)
  }

  tap_at(tab, middle_of(tab, "Lemon"))
  expect status(tab) == "Filled Lemon. It can lift 3.8 g, and one more puff would burst it."
  expect can_be_read(tab) and are_in_sight(tab, words, F64(width), 740.0)
}

test "on an upright phone, the tip for fetching can be read below the valve" {
  tab = open_still_room(360, 740, has_touch: each(true, false))
  tab.click("Helium")
  tab.click("Fetch Pearl or Lemon")
  expect status(tab).starts_with("Weigh one down") and can_be_read(tab)
}

// Where the page's parts are, however it's scrolled. Its height is among them, since a page that
// shrinks while it's scrolled to the bottom moves everything.
fn layout(tab: BrowserTab) -> List<BoundingBox> {
  boxes = tab.bounding_boxes(css("main, #room, .tools button, .dock > *"))
  boxes.map(box => BoundingBox { ..box, y: (box.y - boxes[0].y).round() })
}

// No notice is as long as the longest tip.
test "in any window, each hint and the longest tip can be read, and neither moves anything" {
  set_time_limit(240s)
  tab = open_still_room(has_touch: each(true, false))
  wordiest = Feat.all.max_by(feat => feat.tip.size) else panic("there are feats")
  for (width, height) in windows {
    tab.resize(width, height)
    before = layout(tab)
    for tool in Tool.all {
      press_all(tab, "{Int(tool) + 1}")
      expect can_be_read(tab) and layout(tab) == before
      tab.click(wordiest.label)
      expect can_be_read(tab) and layout(tab) == before
    }
  }
}

test "the widest name, a puff's longest notice and every tip can be read in the least space" {
  set_time_limit(120s)
  (width, height) = each((320, 454), (540, 320))
  tab = open_still_room(width, height, has_touch: each(true, false))
  before = layout(tab)
  tab.click("Badge")
  tab.type("Name on the badge", "W".repeat(12))
  for (keys, start) in [
    ("enter", "Hung"), ("3 end enter", "Took off"), ("o enter", "The tank is"),
  ] {
    press_all(tab, keys)
    expect status(tab).starts_with(start) and can_be_read(tab) and layout(tab) == before
  }

  for feat in Feat.all {
    tab.click(feat.label)
    expect can_be_read(tab) and layout(tab) == before
  }
}

// Messages, which lie over the title.

test "three messages at once cover neither the readout nor the tools, however it's scrolled" {
  set_time_limit(120s)
  tab = open_still_room(has_touch: each(false, true))
  others = Feat.all.filter(feat => feat != :bring_back)
  tab.store(:local, "dance-card", json.fill(`{"done": ?}`, others))
  press_all(tab, "f enter")
  tab.reload()
  press_all(tab, "left o enter f enter")
  for (width, height) in windows {
    tab.resize(width, height)
    tab.scroll_by(css("#room"), 0.0, -2000.0)
    expect tab.count(css(".toast")) == 3 and are_in_sight(tab, ".toast", F64(width), F64(height))
    expect not do_toasts_cover(tab, ".dock > *")
    tab.scroll_by(css("#room"), 0.0, 2000.0)
    expect are_in_sight(tab, "li:last-child", F64(width), F64(height))
    expect not do_toasts_cover(tab, ".dock > *")
  }
}

test "one message leaves the room and the top bar's buttons clear too" {
  set_time_limit(120s)
  tab = open_still_room()
  press_all(tab, "left o enter f enter")
  for (width, height) in windows {
    tab.resize(width, height)
    expect not do_toasts_cover(tab, "#room, .dock > *")

    // The smaller phones, on their sides, have no space between the tools and those buttons.
    // README.md gives that as a known limit.
    if width is not (540 | 568 | 640) { expect not do_toasts_cover(tab, "header button") }
  }
}

test "on a phone that's on its side, the notice covers neither the room nor a tool" {
  tab = open_page(844, 390, stored: [("room", "rubbish")])
  notice = tab.bounding_box(css(".toast"))
  expect tab.bounding_boxes(css("#room, .tools button")).all(box => not box.overlaps(notice))
}

// The six o'clock card.

// Whether all of each match is in the window, and isn't cut off by the room or by the card.
fn shows_in_full(tab: BrowserTab, selector: Str, width: Int, height: Int) -> Bool {
  frames = tab.bounding_boxes(css(".stage, .morning"))
  are_in_sight(tab, selector, F64(width), F64(height))
    and tab.bounding_boxes(css(selector)).all(box => frames.all(frame => is_inside(box, frame)))
}

test "all of the six o'clock card shows in a small window, and its button starts a new night" {
  set_time_limit(120s)
  (width, height, has_touch) = each((320, 454, true), (360, 520, true), (427, 267, false))
  tab = open_still_room(width, height, has_touch)
  doze(tab, 6)
  expect tab.count(css(".morning > *")) == 4 and shows_in_full(tab, ".morning > *", width, height)
  tab.click("Go back to midnight")
  expect time(tab) == "12:00 a.m."
}

// No time has been given to leaking, so its tally is as long as any.
fn morning() -> Room {
  var room = aftermath.room_of_width(1001.0)
  _ = room.clock.tick(1440.0)
  room
}

test "in any window, the room cuts off none of the words or buttons that lie over it" {
  set_time_limit(120s)
  tab = open_page(has_touch: each(true, false), stored: keeping(morning()))
  tab.click("Show loads")
  for (width, height) in windows {
    tab.resize(width, height)
    (stage, card) = (tab.bounding_box(css(".stage")), tab.bounding_box(css(".morning")))
    expect tab.bounding_boxes(css(".stage > :not(svg)")).all(box => is_inside(box, stage))
    expect tab.bounding_boxes(css(".morning > *")).all(box => is_inside(box, card))
  }
}

test "where the six o'clock card is taller than the room, scrolling reaches both its ends" {
  tab = open_page(stored: keeping(morning()))
  tab.resize(160, 400)
  expect shows_in_full(tab, ".morning h2", 160, 400)
  expect not shows_in_full(tab, ".morning button", 160, 400)
  tab.scroll_by(css(".morning"), 0.0, 100.0)
  expect shows_in_full(tab, ".morning button", 160, 400)
}

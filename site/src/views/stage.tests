import test_tabs { BrowserTab, css }
import ../helpers {
  are_in_sight, doze, is_inside, keeping, open_page, open_still_room, tight_windows, time,
}
import ../rules/aftermath
import ../rules/room { Room }

with test_tabs

// Whether all of each match is in the window, and isn't cut off by the room or by the card.
fn shows_in_full(tab: BrowserTab, selector: Str, width: Int, height: Int) -> Bool {
  frames = tab.bounding_boxes(css(".stage, .morning"))
  are_in_sight(tab, selector, F64(width), F64(height))
    and tab.bounding_boxes(css(selector)).all(box => frames.all(frame => is_inside(box, frame)))
}

test "all of the six o'clock card shows in a small window, and its button starts a new night" {
  set_time_limit(120s)
  (width, height, has_touch) = each((320, 454, true), (360, 520, true), (427, 267, false))
  tab = open_still_room(width, height, has_touch)
  doze(tab, 6)
  expect tab.count(css(".morning > *")) == 4 and shows_in_full(tab, ".morning > *", width, height)
  tab.click("Go back to midnight")
  expect time(tab) == "12:00 a.m."
}

// No time has been given to leaking, so its tally is as long as any.
fn morning() -> Room {
  var room = aftermath.room_of_width(1001.0)
  _ = room.clock.tick(1440.0)
  room
}

test "in any window, the room cuts off none of the words or buttons that lie over it" {
  set_time_limit(120s)
  tab = open_page(has_touch: each(true, false), stored: keeping(morning()))
  tab.click("Show loads")
  for (width, height) in tight_windows {
    tab.resize(width, height)
    (stage, card) = (tab.bounding_box(css(".stage")), tab.bounding_box(css(".morning")))
    expect tab.bounding_boxes(css(".stage > :not(svg)")).all(box => is_inside(box, stage))
    expect tab.bounding_boxes(css(".morning > *")).all(box => is_inside(box, card))
  }
}

test "where the six o'clock card is taller than the room, scrolling reaches both its ends" {
  tab = open_page(stored: keeping(morning()))
  tab.resize(160, 400)
  expect shows_in_full(tab, ".morning h2", 160, 400)
  expect not shows_in_full(tab, ".morning button", 160, 400)
  tab.scroll_by(css(".morning"), 0.0, 100.0)
  expect shows_in_full(tab, ".morning button", 160, 400)
}

import test_tabs { BrowserTab, css }
import ../helpers { are_in_sight, doze, is_inside, open_still_room_in, time }

with test_tabs

// Whether all of each match is in the window, and isn't cut off by the room or by the card.
fn shows_in_full(tab: BrowserTab, selector: Str, width: Int, height: Int) -> Bool {
  frames = tab.bounding_boxes(css(".stage, .morning"))
  are_in_sight(tab, selector, F64(width), F64(height))
    and tab.bounding_boxes(css(selector)).all(box => frames.all(frame => is_inside(box, frame)))
}

test "all of the six o'clock card shows in a small window, and its button starts a new night" {
  set_time_limit(120s)
  (width, height, has_touch) = each((320, 454, true), (360, 520, true), (427, 267, false))
  tab = open_still_room_in(width, height, has_touch)
  doze(tab, 6)
  expect tab.count(css(".morning > *")) == 4 and shows_in_full(tab, ".morning > *", width, height)
  tab.click("Go back to midnight")
  expect time(tab) == "12:00 a.m."
}

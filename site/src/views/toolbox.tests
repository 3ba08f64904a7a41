import test_tabs { BrowserTab, css }
import ../helpers { are_in_sight, is_inside, middle_of, open_still_room_in, status, tap_at }

with test_tabs

// Words can spill out of their paragraph's box, but not out of their span's.
const words = "[aria-label=Tools] [role=status] span"

// Whether the words are all inside the toolbox, with nothing else in the same place.
fn can_be_read(tab: BrowserTab) -> Bool {
  box = tab.bounding_box(css(words))
  others = "header, .stage, button, input, .tank-figure, .readout, [aria-label='Dance card']"
  is_inside(box, tab.bounding_box(css("[aria-label=Tools]")))
    and not tab.bounding_boxes(css(others)).any(other => other.overlaps(box))
}

test "on an upright phone, the warning before a burst and the hints can be read" {
  width = each(360, 320, 375, 390, 430)
  tab = open_still_room_in(width, 740, true)
  for tool in ["Badge", "Helium"] {
    tab.tap(tool)
    expect can_be_read(tab) and are_in_sight(tab, words, F64(width), 740.0)
  }

  tap_at(tab, middle_of(tab, "Lemon"))
  expect status(tab) == "Filled Lemon. It can lift 3.8 g, and one more puff would burst it."
  expect can_be_read(tab) and are_in_sight(tab, words, F64(width), 740.0)
}

test "on an upright phone, the tip for fetching can be read below the valve" {
  tab = open_still_room_in(360, 740, each(true, false))
  tab.click("Helium")
  tab.click("Fetch Pearl or Lemon")
  expect status(tab).starts_with("Weigh one down") and can_be_read(tab)
}

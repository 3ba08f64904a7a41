import test_tabs { BoundingBox, BrowserTab, css }
import ../helpers {
  are_in_sight, is_inside, middle_of, open_still_room, press_all, status, tap_at, tight_windows,
}
import ../rules/feats { Feat }

with test_tabs

// Words can spill out of their paragraph's box, but not out of their span's.
const words = "[aria-label=Tools] [role=status] span"

// Whether the words are all inside the toolbox, with nothing else in the same place.
fn can_be_read(tab: BrowserTab) -> Bool {
  box = tab.bounding_box(css(words))
  others = "header, .stage, button, input, .tank-figure, .readout, [aria-label='Dance card']"
  is_inside(box, tab.bounding_box(css("[aria-label=Tools]")))
    and not tab.bounding_boxes(css(others)).any(other => other.overlaps(box))
}

test "on an upright phone, the warning before a burst and the hints can be read" {
  width = each(360, 320, 375, 390, 430)
  tab = open_still_room(width, 740, has_touch: true)
  for tool in ["Badge", "Helium"] {
    tab.tap(tool)
    expect can_be_read(tab) and are_in_sight(tab, words, F64(width), 740.0)
  }

  tap_at(tab, middle_of(tab, "Lemon"))
  expect status(tab) == "Filled Lemon. It can lift 3.8 g, and one more puff would burst it."
  expect can_be_read(tab) and are_in_sight(tab, words, F64(width), 740.0)
}

test "on an upright phone, the tip for fetching can be read below the valve" {
  tab = open_still_room(360, 740, has_touch: each(true, false))
  tab.click("Helium")
  tab.click("Fetch Pearl or Lemon")
  expect status(tab).starts_with("Weigh one down") and can_be_read(tab)
}

// Where the page's parts are, however it's scrolled. Its height is among them, since a page that
// shrinks while it's scrolled to the bottom moves everything.
fn layout(tab: BrowserTab) -> List<BoundingBox> {
  boxes = tab.bounding_boxes(css("main, #room, .tools button, .dock > *"))
  boxes.map(box => BoundingBox { ..box, y: (box.y - boxes[0].y).round() })
}

// No notice is as long as the longest tip.
test "in any window, each hint and the longest tip can be read, and neither moves anything" {
  set_time_limit(240s)
  tab = open_still_room(has_touch: each(true, false))
  wordiest = Feat.all.max_by(feat => feat.tip.size) else panic("there are feats")
  for (width, height) in tight_windows {
    tab.resize(width, height)
    before = layout(tab)
    for tool in Tool.all {
      press_all(tab, "{Int(tool) + 1}")
      expect can_be_read(tab) and layout(tab) == before
      tab.click(wordiest.label)
      expect can_be_read(tab) and layout(tab) == before
    }
  }
}

test "the widest name, a puff's longest notice and every tip can be read in the least space" {
  set_time_limit(120s)
  (width, height) = each((320, 454), (540, 320))
  tab = open_still_room(width, height, has_touch: each(true, false))
  before = layout(tab)
  tab.click("Badge")
  tab.type("Name on the badge", "W".repeat(12))
  for (keys, start) in [
    ("enter", "Hung"), ("3 end enter", "Took off"), ("o enter", "The tank is"),
  ] {
    press_all(tab, keys)
    expect status(tab).starts_with(start) and can_be_read(tab) and layout(tab) == before
  }

  for feat in Feat.all {
    tab.click(feat.label)
    expect can_be_read(tab) and layout(tab) == before
  }
}

import test_tabs { BrowserTab, css }
import ../helpers { ballroom, open_still_room }

with test_tabs

// Hangs a badge on the next ribbon along, and says whether all of its name is on its face.
fn fits_on_a_badge(tab: BrowserTab, name: Str) -> Bool {
  tab.type("Name on the badge", name)
  for key in ["right", "enter"] { tab.press_in(ballroom, key) }
  last = tab.count(css(".name-badge")) - 1
  face = tab.bounding_boxes(css(".name-badge .face"))[last]
  text = tab.bounding_boxes(css(".name-badge text"))[last]
  face.x <= text.x and text.x + text.width <= face.x + face.width
}

test "a name in capitals fits on its badge" {
  tab = open_still_room()
  tab.click("Badge")
  expect fits_on_a_badge(tab, "GRANDMA")
}

test "any name fits on its badge, however wide its letters and however many" {
  set_time_limit(120s)
  tab = open_still_room()
  tab.click("Badge")
  letter = each("W", "m", "i", "@", "Ж", "山", "🎈")
  for count in [1, 3, 4, 6, 12] { expect fits_on_a_badge(tab, letter.repeat(count)) }
}

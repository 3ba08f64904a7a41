// Where the parts of the page lie, in windows of many sizes.
import test_tabs { css }
import ./helpers { ballroom, open_still_room }

with test_tabs

test "the tools stand beside the room in just the windows of a phone that's on its side" {
  tab = open_still_room()
  for (width, height, are_beside) in [
    (804, 535, true), (540, 350, true), (1020, 400, true),
    (802, 535, false), (804, 536, false), (539, 350, false), (1021, 400, false),
  ] {
    tab.resize(width, height)
    (room, tools) = (tab.bounding_box(ballroom), tab.bounding_box(css("[aria-label=Tools]")))
    expect (tools.x + tools.width <= room.x) == are_beside
    expect (tools.y >= room.y + room.height) != are_beside
  }
}

test "the tools lose their icons on a sideways phone that's 345 px high or less" {
  tab = open_still_room()
  for (height, have_icons) in [(346, true), (345, false)] {
    tab.resize(600, height)
    expect tab.is_visible(css(".tools svg")) == have_icons
  }
}

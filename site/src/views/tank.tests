import test_tabs { css }
import ../helpers { fill_each, open_page, press_all }

// A phone's tank has sixteen puffs.
test "the gauge's needle swings from full to empty as the tank is used, and back for a puff"
    with test_tabs {
  set_time_limit(120s)
  tab = open_page(360, 740)
  for (angle, first, second) in [(120, "Cherry", "Magenta"), (0, "Silver", "Blush")] {
    expect tab.attribute(css(".needle"), "transform") == "rotate({angle})"
    fill_each(tab, [(first, 4), (second, 4)])
  }

  expect tab.attribute(css(".needle"), "transform") == "rotate(-120)"
  press_all(tab, "o enter")
  expect tab.attribute(css(".needle"), "transform") == "rotate(-105)"
}

import test_tabs { css, open_blank_tab }
import ../helpers { press_all }

// A phone's tank has sixteen puffs.
test "the gauge's needle swings from full to empty as the tank is used" with test_tabs {
  set_time_limit(120s)
  tab = open_blank_tab()
  tab.resize(360, 740)
  tab.visit("/")
  for angle in [120, 0] {
    expect tab.attribute(css(".needle"), "transform") == "rotate({angle})"
    for _ in 0..8 { press_all(tab, "f enter o enter") }
  }

  expect tab.attribute(css(".needle"), "transform") == "rotate(-120)"
}

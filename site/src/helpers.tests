// What the tests of the page have in common.
import test_tabs { BrowserTab, css, open_tab, wait }
import ./picture
import ./rules/vector { Vector }

// Opens the page with the vents off, so that everything stays where the test found it.
pub fn open_still_room() -> BrowserTab {
  tab = open_tab("/")
  tab.set_frame_rate(10)
  tab.click("Vents")
  wait(1s)
  tab
}

// Where a balloon's middle is drawn, in the room's terms. Its transform begins "translate(X Y)".
pub fn middle_of(tab: BrowserTab, name: Str) -> Vector {
  transform =
    tab.attribute(css(".balloon[data-name={name}]"), "transform") else panic("no transform")
  (inside, _) = (transform.strip_prefix("translate(") else "").cut(')')
  numbers = inside.words().list().filter_map(word => word.to_float())
  picture.flipped(Vector { x: numbers[0], y: numbers[1] })
}

pub fn doze(tab: BrowserTab, hours: Int) {
  for _ in 0..hours {
    tab.click("Doze an hour")
    wait(5200ms)
  }
}

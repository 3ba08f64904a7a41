import test_tabs { css, wait }
import ../helpers {
  ballroom, below, click_at, doze, figures, flight, heading, lift, middle_of, open_still_room,
  point,
}

with test_tabs

test "the figures are those of the balloon that was last pointed at" {
  tab = open_still_room()
  expect heading(tab) == "Cherry from Otto’s birthday, in midair"
  expect figures(tab) == ["1.6 g", "1.6 g", "1.6 m", "16 of 30"]
  expect lift(tab) == "Can lift 1.6 g" and flight(tab) == "Flies until 4:00 a.m."

  // Pearl has lift to spare, so it carries only what its 22 links weigh.
  point(tab, middle_of(tab, "Pearl"))
  expect heading(tab) == "Pearl from the wedding, against the ceiling"
  expect figures(tab) == ["3.1 g", "2.2 g", "3.4 m", "22 of 22"]
  expect flight(tab) == "Flies past six."
  expect tab.count(css(".bunch")) == 0
}

test "a balloon that has leaked away is spent, and carries nothing" {
  tab = open_still_room()
  doze(tab, 2)
  wait(4s)
  point(tab, middle_of(tab, "Lilac"))
  expect heading(tab) == "Lilac from the wedding, spent"
  expect lift(tab) == "Weighs 0.5 g" and figures(tab)[1] == "0.0 g" and flight(tab) == ""
}

// After an hour and a few minutes, they've lost 0.3 g, 0.5 g and 0.4 g.
test "a bunch's shares are listed, and shift as its balloons leak" {
  tab = open_still_room()
  wait(3s)
  point(tab, middle_of(tab, "Gold"))
  expect tab.texts(css(".bunch")) == ["The bunch carries: Gold 2.2 g, Silver 1.6 g, Blush 1.7 g"]
  doze(tab, 1)

  // While a balloon is still being dragged down, it pulls with more than its lift.
  wait(12s)
  expect tab.texts(css(".bunch")) == ["The bunch carries: Gold 1.9 g, Silver 1.1 g, Blush 1.3 g"]
  widths = tab.bounding_boxes(css(".shares span")).map(part => part.width)
  expect (widths[0] / widths[1]).is_near(1.9 / 1.1, 0.1)
}

test "the two pieces of a cut ribbon are read out with links that add up" {
  tab = open_still_room()
  tab.click("Snip")
  cut = below(tab, "Cherry", 100.0)
  click_at(tab, cut)
  expect figures(tab)[3] == "6 of 6"
  point(tab, below(tab, "Cherry", 50.0))
  wait(4s)
  expect heading(tab) == "Cherry’s offcut" and figures(tab) == ["0 of 24"]

  // A fresh start has no offcuts for the readout to describe.
  tab.click("Start over")
  expect heading(tab) == "Tangerine from Otto’s birthday, in midair"
}

// By two o'clock Lilac is 0.5 g short of holding itself up. Lemon bears that, and their ten links.
test "a spent balloon that hangs from another is read out as carried, and has no share" {
  set_time_limit(120s)
  tab = open_still_room()
  tab.click("Snip")
  for name in ["Lemon", "Lilac"] {
    point(tab, middle_of(tab, name))
    tab.press_in(ballroom, "enter")
  }

  tab.click("Tie")
  for name in ["Lemon", "Lilac"] { click_at(tab, middle_of(tab, name)) }
  doze(tab, 2)
  wait(8s)
  point(tab, middle_of(tab, "Lilac"))
  expect heading(tab) == "Lilac from the wedding, spent, and being carried"
  expect tab.texts(css(".bunch")) == ["The bunch carries: Lilac −0.5 g, Lemon 1.5 g"]
  widths = tab.bounding_boxes(css(".shares span")).map(part => part.width)
  expect widths.last() is some(lemon) and lemon > 0.99 * widths.sum()
}

// Lilac is spent within an hour, and Lime within three.
test "a bunch that carries nothing says so once, with no bar" {
  set_time_limit(120s)
  tab = open_still_room()
  tab.click("Tie")
  for name in ["Lime", "Lilac"] { click_at(tab, middle_of(tab, name)) }
  doze(tab, 2)
  wait(4s)
  expect tab.texts(css(".bunch")) == ["The bunch carries: Lilac 0.0 g, Lime 0.2 g"]
  expect tab.count(css(".shares")) == 1
  doze(tab, 1)
  wait(4s)
  expect tab.texts(css(".bunch")) == ["The bunch carries nothing."]
  expect tab.count(css(".shares")) == 0
}

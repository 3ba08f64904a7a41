import test_tabs { css, wait }
import ../helpers { doze, open_still_room, ribbons }
import ../rules/helpers as rule_helpers

test "hanging links are drawn by the weight below them, and those on the floor as slack" {
  var room = rule_helpers.room_with([(1.25, 20)])
  rule_helpers.let_pass(edit room, 30)

  // From the floor up, the links hold about 0.1 g, 0.2 g and so on to 1.2 g.
  links = band_paths(room).map(path => path.bytes.count(letter => letter == 'M'))
  expect links == [8, 4, 4, 4, 0, 0, 0, 0, 0]
}

test "each balloon is labeled with what it carries, until that's switched off" with test_tabs {
  tab = open_still_room()
  tab.click("Show loads")
  wait(2s)

  // The second is Pearl, which is at the ceiling with 22 links, and the tenth is Lemon, with 18.
  labels = tab.texts(css(".load"))
  expect labels.size == 12
    and labels[1] == "2.2 g"
    and labels[6] == "1.6 g"
    and labels[9] == "1.8 g"
  tab.press("l")
  expect tab.count(css(".load")) == 0 and ribbons(tab) == 12
}

test "a balloon that carries nothing has no label" with test_tabs {
  tab = open_still_room()
  tab.click("Show loads")
  doze(tab, 1)
  wait(4s)

  // Lilac alone is spent by one o'clock.
  labels = tab.texts(css(".load"))
  expect labels.size == 11 and not labels.has("0.0 g")
}

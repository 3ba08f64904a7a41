import test_tabs { css, open_tab, wait }

with test_tabs

test "both parties' balloons are there, each on a ribbon" {
  tab = open_tab("/")
  wait(1s)
  expect tab.count(css(".balloon")) == 12 and tab.count(css(".ribbon")) == 12
  expect tab.count(css(".rings")) == 6 and tab.count(css(".seven")) == 6
}

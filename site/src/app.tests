import test_tabs { css, open_tab }
import ./reading { grains, in_order }

with test_tabs

test "the first screen draws every grain of the opening" {
  tab = open_tab("/")
  expect grains(tab, "crumbs") == in_order(sample.opening().crumbs)
  expect grains(tab, "flour") == in_order(sample.opening().flour)
}

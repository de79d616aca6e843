import test_tabs { css, open_tab }

with test_tabs

test "a kick is drawn before, under and beyond its barn" {
  tab = open_tab("/")
  expect tab.count(css(".trail")) == 3 and tab.count(css(".ball")) == 1
}

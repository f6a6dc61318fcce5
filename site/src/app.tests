import test_tabs { css, open_tab, wait }

test "the page opens on a pitch" with test_tabs {
  tab = open_tab("/")
  wait(100ms)
  grass = tab.color_at(css("#pitch"), 600.0, 500.0)
  expect grass.g > grass.r + 50 and grass.g > grass.b + 30
}

import test_tabs { css, open_tab, wait }

with test_tabs

test "the page opens on a blue cloth" {
  tab = open_tab("/")
  wait(100ms)
  expect tab.texts(css("h1")) == ["Needles on a Hidden Thread"]
  color = tab.color_at(css("canvas"), 100.0, 100.0)
  expect color.b > color.r + 40
}

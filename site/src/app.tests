import test_tabs { css, open_tab, wait }

with test_tabs

test "the town fills the window, and again after a resize" {
  tab = open_tab("/")
  wait(100ms)
  expect tab.color_at(css("#backdrop"), 2.0, 2.0).a == 255
  tab.resize(390, 800)
  wait(100ms)
  expect tab.color_at(css("#backdrop"), 388.0, 2.0).a == 255
  expect tab.attribute(css("#backdrop"), "width") == "780"
}

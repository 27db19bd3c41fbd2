import test_tabs { TestColor, css, open_tab, wait }

with test_tabs

test "the town fills the window, and again after a resize" {
  tab = open_tab("/")
  wait(100ms)
  expect tab.color_at(css("#backdrop"), 2.0, 2.0).a == 255
  tab.resize(390, 800)
  wait(100ms)
  expect tab.color_at(css("#backdrop"), 388.0, 2.0).a == 255
  expect tab.attribute(css("#backdrop"), "width") == "780"
}

test "the weathercock waits in white" {
  tab = open_tab("/")
  tab.resize(852, 946)
  wait(20ms)
  expect tab.color_at(css("#scene"), 160.0, 148.0) == TestColor { r: 255, g: 255, b: 255, a: 255 }
}

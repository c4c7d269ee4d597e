import test_tabs { TestColor, css, open_tab, wait }

with test_tabs

test "the page opens on a sheet of graph paper" {
  tab = open_tab("/")
  wait(100ms)
  expect tab.color_at(css("#paper"), 8.0, 300.0) == TestColor { r: 251, g: 247, b: 234, a: 255 }
}

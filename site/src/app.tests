import test_tabs { css, open_tab }

with test_tabs

test "the first house is drawn from its plan" {
  tab = open_tab("/")
  expect tab.texts(css(".gumdrop")) == ["A", "B", "C", "D", "E", "F"]
  expect tab.count(css(".stick")) == 6 and tab.count(css(".window")) == 4
}

import test_tabs { css, open_tab }

test "the house is drawn with twelve flats, and nine ladders" with test_tabs {
  tab = open_tab("/")
  expect tab.count(css(".flat-name")) == 12 and tab.count(css(".ladder")) == 9
}

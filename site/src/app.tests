import test_tabs { css, open_tab }

test "a first visit shows the example, with a figure for each person" with test_tabs {
  tab = open_tab("/")
  expect tab.texts(css(".screen .names"))[0] == "Walter, Tom, Frank, Alice, Grace and Ruth"
  expect tab.count(css(".screen .doll")) == 6
}

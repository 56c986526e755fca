import test_tabs { css, open_tab }

test "a first visit shows the example, with a figure for each person" with test_tabs {
  tab = open_tab("/")
  expect tab.texts(css(".screen .names"))[0] == "Beth, Sofia, Mateo and Luis"
  expect tab.count(css(".screen .doll")) == 4
}

test "every list fits a phone" with test_tabs {
  tab = open_tab("/")
  tab.resize(390, 800)
  for list in ["Swaps", "Screen time", "Photos", "Family"] {
    tab.click(list)
    expect not tab.overflows_horizontally(css("html"))
  }
}

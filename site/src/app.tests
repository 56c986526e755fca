import test_tabs { css, open_tab }

test "the page says what it is" with test_tabs {
  expect open_tab("/").texts(css("h1")) == ["Everyone in the Slideshow"]
}

// The page as a whole.
import test_tabs { css, open_tab }
import ./page_helpers { captions, lengths, open_new_show, open_small, retitle, text_of }

test "a first visit shows the example, with a figure for each person" with test_tabs {
  tab = open_tab("/")
  expect tab.texts(css(".screen .names"))[0] == "Beth, Sofia, Mateo and Luis"
  expect tab.count(css(".screen .doll")) == 4
  tab.click("Watch it from the start")
  expect text_of(tab, ".screen strong") == "The house on Alder Street" and tab.is_visible("Pause")
}

test "a new show is empty but still fills its music, and every list says what to do"
    with test_tabs {
  tab = open_new_show()
  expect captions(tab) == ["Title card"] and lengths(tab) == [96]
  expect text_of(tab, ".progress") == "0 of 0 relatives and 0 of 0 households so far"
  for (list, advice) in [
    ("Swaps", "Swaps will be suggested"),
    ("Screen time", "Add relatives under Family"),
    ("Photos", "List a photo, with its date"),
    ("Family", "Begin with the oldest household"),
  ] {
    tab.click(list)
    expect tab.has_text(css(".drawer"), advice)
  }

  retitle(tab, "Lee Day")
  expect text_of(tab, ".screen") == "Lee Day"
}

test "every list fits a phone" with test_tabs {
  tab = open_tab("/")
  tab.resize(390, 800)
  for list in ["Swaps", "Screen time", "Photos", "Family"] {
    tab.click(list)
    expect not tab.overflows_horizontally(css("html"))
  }
}

test "whatever is clicked or typed, the cards add up to the music" with test_tabs {
  set_time_limit(4m)
  tab = open_small()
  for _ in 0..6 {
    tab.run_random_steps(25)
    tab.reload()
    expect text_of(tab, ".song").ends_with("· {lengths(tab).sum().with_noun("beat", "beats")}")
  }
}

import test_tabs { css, open_tab }
import ./pages { lengths, open_small, text_of }

test "a first visit shows the example, with a figure for each person" with test_tabs {
  tab = open_tab("/")
  expect tab.texts(css(".screen .names"))[0] == "Beth, Sofia, Mateo and Luis"
  expect tab.count(css(".screen .doll")) == 4
  tab.click("Watch it from the start")
  expect text_of(tab, ".screen strong") == "The house on Alder Street" and tab.is_visible("Pause")
}

test "every list fits a phone" with test_tabs {
  tab = open_tab("/")
  tab.resize(390, 800)
  for list in ["Swaps", "Screen time", "Photos", "Family"] {
    tab.click(list)
    expect not tab.overflows_horizontally(css("html"))
  }
}

test "whatever is clicked or typed, the cards add up to the music" with test_tabs {
  set_time_limit(4m)
  tab = open_small()
  for _ in 0..6 {
    tab.run_random_steps(25)
    tab.reload()
    expect text_of(tab, ".song").ends_with("· {lengths(tab).sum().with_noun("beat", "beats")}")
  }
}

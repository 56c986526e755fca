// The page as a whole.
import test_tabs { css, open_tab }
import ./page_helpers {
  captions, choose_from_file, import_sheet, lengths, open_new_show, open_small, retitle, text_of,
}

test "a first visit shows the example, with a figure for each person" with test_tabs {
  tab = open_tab("/")
  expect tab.texts(css(".screen .names"))[0] == "Beth, Sofia, Mateo and Luis"
  expect tab.count(css(".screen .doll")) == 4
  tab.click("Watch it from the start")
  expect text_of(tab, ".screen strong") == "The house on Alder Street" and tab.is_visible("Pause")
}

test "a new show is empty but still fills its music, and every list says what to do"
    with test_tabs {
  tab = open_new_show()
  expect captions(tab) == ["Title card"] and lengths(tab) == [96]
  expect text_of(tab, ".progress") == "0 of 0 relatives and 0 of 0 households so far"
  for (list, advice) in [
    ("Swaps", "Swaps will be suggested"),
    ("Screen time", "Add relatives under Family"),
    ("Photos", "List a photo, with its date"),
    ("Family", "Begin with the oldest household"),
  ] {
    tab.click(list)
    expect tab.has_text(css(".drawer"), advice)
  }

  retitle(tab, "Lee Day")
  expect text_of(tab, ".screen") == "Lee Day"
}

test "README.md's example runs as it's shown" with test_tabs {
  tab = open_tab("/")
  choose_from_file(tab, "Start a new show")
  import_sheet(
    tab,
    :relatives,
    "Name,Household\nAnn Lee,Leeds\nBob Lee,Leeds\nCy Ward,York\nDi Ward,York",
  )
  expect tab.is_visible("Added 4 relatives.")
  import_sheet(tab, :photos, "Caption,Date,People\nPorch,1962,Ann\nLake,1970,Ann; Bob; Cy")
  expect tab.is_visible("Added 2 photos.")
  tab.click("Add Porch to the show")
  expect text_of(tab, ".facts span") == "Slide 1 of 1 · 57.6 s"

  tab.click("Swaps")
  expect text_of(tab, ".roll.left_out li") == "Leeds: Bob | York: Cy"
  expect text_of(tab, ".roll.unphotographed li") == "York: Di"
  expect text_of(tab, ".effects strong") == "Brings in Bob and Cy"
  tab.click("Swap in Lake")
  expect captions(tab) == ["Lake"] and text_of(tab, ".facts small") == "19.2 s each for 3 people"
  expect text_of(tab, ".progress") == "3 of 4 relatives and 2 of 2 households so far"
}

test "every list fits a phone" with test_tabs {
  tab = open_tab("/")
  tab.resize(390, 800)
  for list in ["Swaps", "Screen time", "Photos", "Family"] {
    tab.click(list)
    expect not tab.overflows_horizontally(css("html"))
  }
}

test "whatever is clicked or typed, the cards add up to the music" with test_tabs {
  set_time_limit(4m)
  tab = open_small()
  for _ in 0..6 {
    tab.run_random_steps(25)
    tab.reload()
    expect text_of(tab, ".song").ends_with("· {lengths(tab).sum().with_noun("beat", "beats")}")
  }
}

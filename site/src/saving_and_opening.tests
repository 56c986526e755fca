// A show's file, its copy in the browser, and leaving with something unsaved.
import test_tabs { css, open_tab, wait }
import ./page_helpers {
  captions, choose_from_file, lengths, mine, open_album, open_file, open_small, retitle, text_of,
}
import ./rules/helpers { older_album }

with test_tabs

test "a show is replaced only once that's confirmed, and opens again from its file" {
  tab = open_small()
  choose_from_file(tab, "Save to a file")
  saved = tab.downloads()[0]
  expect saved.name == "Test.json"

  for (answer, slides) in [("Cancel", 3), ("Replace", 16)] {
    choose_from_file(tab, "Open the example")
    tab.click(answer)
    expect captions(tab).size == slides
  }

  open_file(tab, saved.name, saved.body)
  expect lengths(tab) == [4, 2, 6] and text_of(tab, ".roll.left_out li") == "York: Eve"
}

test "a show with no title is saved as Slideshow, and asked about as the untitled show" {
  tab = open_album(mine())
  retitle(tab, "")
  for item in ["Save to a file", "Download the cut list", "Start a new show"] {
    choose_from_file(tab, item)
  }

  expect tab.downloads().map(file => file.name) == ["Slideshow.json", "Slideshow.csv"]
  expect tab.is_visible("Replace the untitled show?")
}

test "the browser asks before a title that's still being typed is lost" {
  tab = open_small()
  tab.type("Title of the show", "Lee Day")
  tab.reload()
  expect tab.browser_messages() == ["Leave site?"]

  retitle(tab, "Lee Day")
  tab.reload()
  expect tab.browser_messages().size == 1 and tab.value("Title of the show") == "Lee Day"
}

test "the browser asks before any open form is lost, and not once it has been closed" {
  (list, opener) = each(
    ("Family", "Add a household"),
    ("Family", "Edit Ann Lee"),
    ("Family", "Import relatives"),
    ("Photos", "List a photo"),
    ("Photos", "Import photos"),
    ("Swaps", "Change the music"),
  )

  tab = open_small()
  for step in [list, opener, "Cancel"] { tab.click(step) }
  tab.reload()
  expect tab.browser_messages().is_empty()
  for step in [list, opener] { tab.click(step) }
  tab.reload()
  expect tab.browser_messages() == ["Leave site?"]
}

test "a damaged file is refused, and a damaged save is reported" {
  tab = open_small()
  damaged = (tab.stored(:unsent, "album") else "").replace(`"beats":4`, `"beats":5`)
  open_file(tab, "old.json", damaged)
  expect tab.has_text(css(".toast"), "old.json isn't a show") and lengths(tab) == [4, 2, 6]

  tab.store(:unsent, "album", damaged)
  tab.reload()
  expect text_of(tab, ".notice")
    .starts_with("The show that was saved in this browser can't be read")
}

test "a show that was saved with one song opens, from the browser or from its file" {
  tab = open_tab("/")
  if each(false, true) {
    tab.store(:unsent, "album", older_album)
    tab.reload()
  } else {
    open_file(tab, "Old.json", older_album)
  }

  expect text_of(tab, ".song") == "Waltz · 60 bpm · 8 beats" and lengths(tab) == [4, 4]
  tab.click("Pinned")
  tab.reload()
  expect text_of(tab, ".facts span") == "Slide 1 of 2 · 4.5 s" and tab.is_visible("Pin")
}

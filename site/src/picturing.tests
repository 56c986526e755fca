import codec
import test_tabs { BrowserTab, becomes_true, css, wait }
import ./pages { column, open_small }

with test_tabs

fn open_with_files() -> BrowserTab {
  tab = open_small()

  // A GIF of one red pixel.
  red = codec.from_base64("R0lGODlhAQABAIAAAP8AAAAAACH5BAAAAAAALAAAAAABAAEAAAICRAEAOw==")
    else panic("that's base64")
  tab.add_file("Barn dance.gif", "image/gif", red)
  tab.add_file("notes.jpg", "image/jpeg", "Bring a salad.")
  tab
}

test "a picture replaces its placeholder, and is still there after a reload" {
  tab = open_with_files()
  tab.click("Edit this photo")
  tab.type(css("dialog input[type=file]"), "Barn dance.gif")
  expect becomes_true(5s, () => tab.is_visible("Use a placeholder"))
  tab.click("Save")
  wait(1s)
  tab.reload()
  expect becomes_true(5s, () => tab.count(css(".screen img")) == 1)
  expect tab.count(css(".screen .doll")) == 0

  tab.click("Edit this photo")
  tab.click("Use a placeholder")
  tab.click("Save")
  expect tab.count(css(".screen .doll")) == 1
}

test "dropped pictures are listed once each, and a file that isn't one is named" {
  tab = open_with_files()
  tab.click("Photos")
  for _ in 0..2 {
    tab.drop_files(css(".drop"), ["notes.jpg", "Barn dance.gif"])
    expect becomes_true(5s, () => tab.is_visible("This browser can't show notes.jpg."))
    expect column(tab, 1)[5..] == ["Barn dance"]
    wait(10s)
  }
}

test "only the pictures that no photo uses are deleted" {
  tab = open_with_files()
  tab.click("Photos")
  tab.drop_files(css(".drop"), ["Barn dance.gif"])
  expect becomes_true(5s, () => tab.count(css("tbody img")) == 1)
  for report in ["Deleted 0 files.", "Deleted 1 file."] {
    tab.click("File")
    tab.click("Delete unused pictures and music")
    tab.click("Delete")
    expect becomes_true(5s, () => tab.is_visible(report))
    if tab.is_enabled("Undo") { tab.click("Undo") }
  }
}

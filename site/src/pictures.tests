// Real pictures, and the copies of them that the browser keeps.
import crc
import test_tabs { BrowserTab, becomes_true, css, open_tab, wait }
import ./page_helpers {
  choose_from_file, choose_in_form, column, delete_unused_files, gif_of, mine, open_album,
  open_small, replace_by, save_elsewhere, saved_album, small_album, text_of,
}
import ./rules/attachment { Attachment }
import ./rules/photo { Photo }

with test_tabs

fn open_with_files() -> BrowserTab {
  tab = open_small()
  tab.add_file("Barn dance.gif", "image/gif", gif_of(255))
  tab.add_file("notes.jpg", "image/jpeg", "Bring a salad.")
  tab
}

test "a picture replaces its placeholder, and is still there after a reload" {
  tab = open_with_files()
  tab.click("Edit this photo")
  choose_in_form(tab, "Barn dance.gif")
  expect becomes_true(5s, () => tab.is_visible("Use a placeholder"))
  tab.click("Save")
  wait(1s)
  tab.reload()
  expect becomes_true(5s, () => tab.count(css(".screen img")) == 1)
  expect tab.count(css(".screen .doll")) == 0

  tab.click("Edit this photo")
  tab.click("Use a placeholder")
  tab.click("Save")
  expect tab.count(css(".screen .doll")) == 1
}

test "dropped pictures are listed once each, and a file that isn't one is named" {
  tab = open_with_files()
  tab.click("Photos")
  for _ in 0..2 {
    tab.drop_files(css(".drop"), ["notes.jpg", "Barn dance.gif"])
    expect becomes_true(5s, () => tab.is_visible("This browser can't show notes.jpg."))
    expect column(tab, 1)[5..] == ["Barn dance"]
    wait(10s)
  }
}

test "only the pictures that no photo uses are deleted" {
  tab = open_with_files()
  tab.click("Photos")
  tab.drop_files(css(".drop"), ["Barn dance.gif"])
  expect becomes_true(5s, () => tab.count(css("tbody img")) == 1)
  for report in ["Deleted 0 files.", "Deleted 1 file."] {
    delete_unused_files(tab)
    expect becomes_true(5s, () => tab.is_visible(report))
    if tab.is_enabled("Undo") { tab.click("Undo") }
  }
}

test "a kept show has its picture until unused ones are deleted, and its file then restores it" {
  tab = open_album(mine())
  tab.add_file("porch.gif", "image/gif", gif_of(255))
  tab.click("Edit this photo")
  choose_in_form(tab, "porch.gif")
  expect becomes_true(5s, () => tab.is_visible("Use a placeholder"))
  tab.click("Save")
  wait(1s)
  replace_by(tab, "Open the example")
  tab.reload()
  choose_from_file(tab, "Bring back “Mine”")
  expect becomes_true(5s, () => tab.count(css(".screen img")) == 1)

  replace_by(tab, "Open the example")
  delete_unused_files(tab)
  expect becomes_true(5s, () => tab.is_visible("Deleted 1 file."))
  choose_from_file(tab, "Bring back “Mine”")
  expect text_of(tab, ".screen strong") == "Porch" and tab.count(css(".screen .doll")) == 1

  tab.click("Photos")
  tab.drop_files(css(".drop"), ["porch.gif"])
  expect becomes_true(5s, () => tab.count(css(".screen img")) == 1)
  expect column(tab, 1) == ["Porch", "Lake", "Barn", "Fair"]
}

test "a sleeping tab doesn't delete a picture that another tab has put back" {
  tab = open_with_files()
  tab.click("Photos")
  tab.drop_files(css(".drop"), ["Barn dance.gif"])
  expect becomes_true(5s, () => kept_pictures(tab).size == 1)
  pictured = saved_album(tab)
  tab.click("Undo")
  save_elsewhere(tab, pictured, is_heard: false)
  delete_unused_files(tab)
  expect becomes_true(5s, () => tab.has_text(css("body"), "Deleted "))
  expect kept_pictures(tab).size == 1
}

test "a sleeping tab doesn't count another's photos among the pictures that it lists" {
  tab = open_with_files()
  tab.click("Photos")
  var newer = small_album()
  newer.put_photo(5, Photo { caption: "Lake" })
  save_elsewhere(tab, newer, is_heard: false)
  tab.drop_files(css(".drop"), ["Barn dance.gif"])
  expect becomes_true(5s, () => tab.count(css(".toast")) == 1)
  expect tab.has_text(css(".toast"), "Listed 1 photo.")
}

// The browser's copy of each photo's picture, in the order that the photos were listed.
fn kept_pictures(tab: BrowserTab) -> List<List<u8>> {
  saved_album(tab).photos
    .values()
    .filter_map(photo => tab.stored_file("media/{(try photo.picture).key()}")?.body)
}

fn drop_scan(tab: BrowserTab, red: u8) {
  tab.add_file("scan.gif", "image/gif", gif_of(red))
  tab.click("Photos")
  tab.drop_files(css(".drop"), ["scan.gif"])
}

test "two pictures with the same name and size are both kept" {
  tab = open_small()
  drop_scan(tab, 255)
  expect becomes_true(5s, () => kept_pictures(tab).size == 1)
  first = kept_pictures(tab)[0]
  drop_scan(tab, 0)
  expect becomes_true(5s, () => kept_pictures(tab).size == 2)
  expect kept_pictures(tab)[0] == first and kept_pictures(tab)[1] != first
}

test "a picture that's waiting in a form isn't deleted as unused" {
  tab = open_with_files()
  tab.click("Edit this photo")
  choose_in_form(tab, "Barn dance.gif")
  expect becomes_true(5s, () => tab.is_visible("Use a placeholder"))

  other = open_tab("/")
  wait(1s)
  delete_unused_files(other)
  expect becomes_true(5s, () => other.count(css(".toast")) == 1)
  tab.click("Save")
  expect becomes_true(5s, () => kept_pictures(tab).size == 1)
}

test "however pictures of one name arrive, each is kept, and none changes another" {
  set_time_limit(2m)
  tab = open_small()
  for index in 0..2 {
    before = kept_pictures(tab)
    red = u8(200 * index)
    if each("drop", "form") == "drop" {
      drop_scan(tab, red)
    } else {
      tab.add_file("scan.gif", "image/gif", gif_of(red))
      for step in ["Photos", "List a photo"] { tab.click(step) }
      choose_in_form(tab, "scan.gif")
      expect becomes_true(5s, () => tab.count(css("form img")) == 1)
      tab.click("Save")
    }

    expect becomes_true(5s, () => kept_pictures(tab).size == index + 1)
    expect kept_pictures(tab)[..index] == before and not before.has(kept_pictures(tab)[index])
  }
}

test "an older show's picture goes back to its place once, and a namesake doesn't replace it" {
  var album = small_album()
  picture = Attachment { name: "scan.gif", size: gif_of(0).size }
  album.put_photo(0, Photo { ..album.photos[0], picture })
  tab = open_album(album)
  drop_scan(tab, 255)
  expect becomes_true(5s, () => kept_pictures(tab).size == 1)
  expect tab.count(css(".screen img")) == 1
  first = kept_pictures(tab)[0]

  drop_scan(tab, 255)
  drop_scan(tab, 0)
  expect becomes_true(5s, () => kept_pictures(tab).any(kept => kept != first))
  expect kept_pictures(tab)[0] == first and column(tab, 1)[5..] == ["scan"]
}

test "large files are told apart by their very last byte" {
  set_time_limit(2m)
  tab = open_small()
  tab.click("Photos")
  for count in 1..=2 {
    var scan = gif_of(0) + List.filled(5_000_000, u8(0))
    scan.push(u8(count))
    tab.add_file("scan.gif", "image/gif", scan)
    tab.drop_files(css(".drop"), ["scan.gif"])
    expect becomes_true(20s, () => kept_pictures(tab).size == count)
  }
}

// A PNG of 8 by 8 pixels, with two black lines on a gray background of this opacity.
fn drawing(gray: u8, opacity: u8) -> List<u8> {
  var rows = List<u8>()
  for y in 0..8 {
    rows.push(0)
    for x in 0..8 {
      rows.extend(if x == 3 or y == 3 { [0, 0, 0, 255] } else { [gray, gray, gray, opacity] })
    }
  }

  // The rows are stored without compression, and followed by their Adler checksum.
  var packed: List<u8> = [0x78, 1, 1], low = 1, high = 0
  packed.put_le16(u16(rows.size))
  packed.put_le16(~u16(rows.size))
  packed.extend(rows)
  for byte in rows {
    low = (low + byte) % 65_521
    high = (high + low) % 65_521
  }

  packed.put_be32(u32(high * 65_536 + low))
  header: List<u8> = [0, 0, 0, 8, 0, 0, 0, 8, 8, 6, 0, 0, 0]
  var file: List<u8> = [0x89, 'P', 'N', 'G', '\r', '\n', 0x1a, '\n']
  for chunk in [concat(["IHDR", header]), concat(["IDAT", packed]), concat(["IEND"])] {
    file.put_be32(u32(chunk.size - 4))
    file.extend(chunk)
    file.put_be32(crc.crc32(0, chunk))
  }

  file
}

// Adds the picture as a new photo, and returns the browser's copy of it.
fn copy_kept_of(tab: BrowserTab, png: [u8]) -> List<u8> {
  count = kept_pictures(tab).size
  tab.add_file("Tree.png", "image/png", png)
  tab.click("Photos")
  tab.drop_files(css(".drop"), ["Tree.png"])
  expect becomes_true(5s, () => kept_pictures(tab).size == count + 1)
  kept_pictures(tab)[count]
}

test "black lines on a see-through background are kept as black lines on white" {
  tab = open_small()
  expect copy_kept_of(tab, drawing(0, 0)) == copy_kept_of(tab, drawing(255, 255))
}

// Chooses the file in the first photo's form, or drops it on the list.
fn choose_again(tab: BrowserTab, png: [u8], way: Str) {
  tab.add_file("Tree.png", "image/png", png)
  tab.click("Photos")
  if way == "drop" { return tab.drop_files(css(".drop"), ["Tree.png"]) }
  tab.click("Edit Photo 0")
  choose_in_form(tab, "Tree.png")
  expect becomes_true(5s, () => tab.count(css("dialog [aria-busy=true]")) == 0)
  tab.click("Save")
}

test "however see-through a picture is, choosing it gives it as on paper, in place of a black copy" {
  set_time_limit(2m)
  (opacity, way, has_checksum) = each(
    (0, "drop", true),
    (0, "drop", false),
    (0, "form", true),
    (85, "form", false),
    (170, "drop", true),
  )
  png = drawing(0, u8(opacity))
  tab = open_small()
  on_black = copy_kept_of(tab, drawing(0, 255))
  on_paper = copy_kept_of(tab, drawing(u8(255 - opacity), 255))
  _ = copy_kept_of(tab, png)
  expect on_black != on_paper

  // This is how an earlier page kept it.
  named = saved_album(tab).photos.values().last()?.picture else panic("it was just listed")
  picture = if has_checksum { named } else { named.without_checksum() }
  var album = small_album()
  album.put_photo(0, Photo { ..album.photos[0], picture })
  save_elsewhere(tab, album, is_heard: true)
  tab.store_file("media/{picture.key()}", on_black)
  tab.reload()
  expect becomes_true(5s, () => tab.count(css(".screen img")) == 1)

  choose_again(tab, png, way)
  expect becomes_true(5s, () => kept_pictures(tab) == [on_paper])
  expect saved_album(tab).photos.size == album.photos.size
}

// What the page tests share.
import codec
import csv
import json
import test_tabs { BrowserTab, css, open_tab, wait }
import ./rules/album { Album }
import ./rules/family { Household }
import ./rules/helpers { album_among, first_names }
import ./rules/music { Music, Song }
import ./rules/photo { Photo }
import ./sound/beat_finder { sample_rate }

// Twelve beats of a second each. The Leeds and York households descend from the Elders.
//
//   Slide 1, Photo 0, 4 beats: Ann                    Unused, Photo 3: Eve, Cy
//   Slide 2, Photo 1, 2 beats: Ann, Bob, Cy, Di       Unused, Photo 4: Di
//   Slide 3, Photo 2, 6 beats: Ann, Bob               In no photo: Flo
pub fn small_album() -> Album {
  lees = first_names[..6].map(name => "{name} Lee")
  var made = album_among(lees, [[0], [0, 1, 2, 3], [0, 1], [4, 2], [3]], [4, 2, 6])
  made.put_household(0, Household { name: "Elders" })
  made.put_household(1, Household { name: "Leeds", parent: 0 })
  made.put_household(2, Household { name: "York", parent: 0 })
  made
}

// The same slides, to a recording at 92.5 beats a minute whose first beat comes after 1.3125
// seconds. The cuts are at 3.907096 and 5.204394 seconds, and it ends at 9.5007.
pub fn with_lead_in() -> Album {
  var made = small_album()
  made.correct_songs(Music(Song {
    length: 9_500_700,
    beat_length: 648_649,
    first_beat: 1_312_500,
  })) catch _ {
    panic("it has as many beats as before")
  }

  made
}

// Four slides of 4 beats, at a beat a second. Flo is the newest relative, and York the newest
// household.
pub fn mine() -> Album {
  var made = album_among(first_names[..6], [[0], [0, 1], [2], [3]], [4, 4, 4, 4])
  made.title = "Mine"
  for id, name in ["Elders", "Leeds", "York"] { made.put_household(id, Household { name }) }
  for id, caption in ["Porch", "Lake", "Barn", "Fair"] {
    made.put_photo(id, Photo { ..made.photos[id], caption })
  }

  made
}

pub fn open_album(saved: Album, browser: Str = "tab") -> BrowserTab {
  tab = open_tab("/", browser: browser)
  tab.store(:unsent, "album", json.encode(saved))
  tab.reload()
  tab
}

pub fn open_small() -> BrowserTab { open_album(small_album()) }

pub fn open_new_show() -> BrowserTab {
  tab = open_tab("/")
  tab.click("start your own")
  tab
}

// Saves an album as another tab would. A tab that's frozen doesn't hear of it.
pub fn save_elsewhere(tab: BrowserTab, newer: Album, is_heard: Bool) {
  tab.store(:unsent, "album", json.encode(newer), is_heard: is_heard)
}

pub fn saved_album(tab: BrowserTab) -> Album {
  json.try_decode<Album>(tab.stored(:unsent, "album") else "") else panic("no album is saved")
}

pub fn retitle(tab: BrowserTab, title: Str) {
  tab.type("Title of the show", title)
  tab.press("enter")
}

// Follows the first household or relative that the chart's search finds.
pub fn follow(tab: BrowserTab, name: Str) {
  tab.type("Find a household or a relative", name)
  tab.press("enter")
}

pub fn change_tempo(tab: BrowserTab, tempo: Int) {
  tab.click("Change the music")
  tab.type("Beats a minute", "{tempo}")
  tab.click("Save")
}

pub fn choose_from_file(tab: BrowserTab, item: Str) {
  for step in ["File", item] { tab.click(step) }
}

// Chooses an item that replaces the show, and agrees to that.
pub fn replace_by(tab: BrowserTab, item: Str) {
  choose_from_file(tab, item)
  tab.click("Replace")
}

pub fn delete_unused_files(tab: BrowserTab) {
  choose_from_file(tab, "Delete unused pictures and music")
  tab.click("Delete")
}

// The rows of the cut list, below its headings.
pub fn download_cut_list(tab: BrowserTab) -> List<List<Text>> {
  choose_from_file(tab, "Download the cut list")
  downloaded = tab.downloads().last() else panic("nothing was downloaded")
  csv.rows(downloaded.body.utf8_lossy(), ',')[1..]
}

// Gives a saved show to Open, and leaves any question unanswered.
pub fn open_file(tab: BrowserTab, name: Str, contents: [u8]) {
  tab.add_file(name, "application/json", contents)
  tab.type(css("header input[type=file]"), name)
  wait(1s)
}

// Gives the form that's open a file which the test has already added.
pub fn choose_in_form(tab: BrowserTab, name: Str) { tab.type(css("dialog input[type=file]"), name) }

pub table Sheet | list: Str | opener: Str {
  relatives     | "Family"  | "Import relatives"
  photos        | "Photos"  | "Import photos"
}

pub fn import_sheet(tab: BrowserTab, sheet: Sheet, cells: Str) {
  for step in [sheet.list, sheet.opener] { tab.click(step) }
  paste_sheet(tab, cells)
}

// The same, in a form that's already open.
pub fn paste_sheet(tab: BrowserTab, cells: Str) {
  tab.paste("Cells", cells)
  tab.click("Import")
}

pub fn text_of(tab: BrowserTab, selector: Str) -> Text { tab.texts(css(selector)).join(" | ") }

// The cells of one column of the table that's open, counted from 1.
pub fn column(tab: BrowserTab, number: Int) -> List<Text> {
  tab.texts(css("tbody td:nth-child({number})"))
}

pub fn captions(tab: BrowserTab) -> List<Text> { tab.texts(css(".slide .caption")) }

pub fn lengths(tab: BrowserTab) -> List<Int> {
  tab.texts(css(".slide .beats")).filter_map(text => text.cut(' ').0.to_int())
}

// A GIF of one pixel, which is the same size in any shade of red.
pub fn gif_of(red: u8) -> List<u8> {
  var gif = codec.from_base64("R0lGODlhAQABAIAAAP8AAAAAACH5BAAAAAAALAAAAAABAAEAAAICRAEAOw==")
    else panic("that's base64")
  gif[13] = red
  gif
}

// A WAV file of one channel, with a byte for each sample.
pub fn wav_of(samples: [F32]) -> List<u8> {
  var file = concat(["RIFF"])
  file.put_le32(u32(36 + samples.size))
  file.extend("WAVEfmt ")
  for number in [16, 0x0001_0001, sample_rate, sample_rate, 0x0008_0001] {
    file.put_le32(u32(number))
  }

  file.extend("data")
  file.put_le32(u32(samples.size))
  file + samples.map(sample => u8((128.0 + 127.0 * F64(sample)).to_int_clamped(0, 255)))
}

// A show of several songs, as the organizer edits it in the music's form.
import json
import test_tabs { BrowserTab, becomes_true, css, open_tab, wait }
import xxh
import ./pages {
  captions, delete_unused_files, lengths, open_album, open_file, save_elsewhere, saved_album,
  text_of, wav_of,
}
import ./rules/album { Album }
import ./rules/attachment { Attachment }
import ./rules/helpers { album_of, cuts, dance_album, medley, music_box, polka, waltz }
import ./rules/music { Song, second }
import ./sound/beat_finder { drumming, sample_rate }

with test_tabs

fn open_form(album: Album) -> BrowserTab {
  tab = open_album(album)
  tab.click("Change the music")
  tab
}

fn marks(tab: BrowserTab) -> List<Text> { tab.texts(css(".song-mark strong")) }

fn add_music_box(tab: BrowserTab, bars: Int, tempo: Int) {
  tab.click("Add the music box")
  tab.type("Beats a minute", "{tempo}")
  tab.type("Bars of four beats", "{bars}")
}

fn move_second_song_up(tab: BrowserTab) {
  tab.press_in(css(".songs li:nth-child(2) > button:first-child"), "space")
  for key in ["up", "space"] { tab.press(key) }
}

fn remove_song(tab: BrowserTab, number: Int) {
  tab.click(css(`.songs li:nth-child(` + "{number}" + `) [aria-label^="Remove"]`))
}

// Saves the form, expecting it to stay open and change nothing, and returns why.
fn refusal(tab: BrowserTab) -> Text {
  before = saved_album(tab)
  tab.click("Save")
  expect saved_album(tab) == before
  text_of(tab, "form .alert")
}

test "one song is corrected or replaced, and the cuts in the other stay on their beats" {
  tab = open_form(dance_album())
  tab.click("Edit Polka")
  expect tab.value("Beats a minute") == "120"
    and tab.value("Seconds before the first beat") == "0.2"
  tab.type("Beats a minute", "60")
  tab.click("Save")
  expect lengths(tab) == [4, 4, 2, 2] and cuts(saved_album(tab)) == [4500, 9500, 11_500]

  tab.click("Undo")
  expect saved_album(tab) == dance_album()
  for step in ["Change the music", "Use the music box", "Save"] { tab.click(step) }
  expect marks(tab) == ["Music box · 60 bpm", "Polka · 120 bpm"]
  expect lengths(tab) == [4, 4, 4, 4] and cuts(saved_album(tab)) == [4000, 8200, 10_200]
  expect saved_album(tab).music.length() == 12_400_000
}

test "a song that can't be used is named, with the reason" {
  tab = open_form(dance_album(beats: [8, 2, 2, 4]))
  tab.click("Edit Polka")
  tab.type("Beats a minute", "40")
  expect refusal(tab) == "3 slides start in Polka and need a beat each, but it would have only 2."
  tab.type("Beats a minute", "")
  tab.click("Edit Waltz")
  expect refusal(tab) == "Polka: Give a tempo from 40 to 240."
  expect text_of(tab, ".source") == "Polka.wav"
}

test "songs are added, moved and removed, and each save is one step to undo" {
  tab = open_form(album_of(0, [[], [], []], [2, 2, 4]))
  expect tab.is_disabled("Remove Music box")
  add_music_box(tab, 4, 120)
  expect text_of(tab, "form p[role=status]")
    == "The slides will fill 24 beats, which take 0:16. The whole show will be stretched to fit."
  tab.click("Save")
  expect lengths(tab) == [4, 4, 16]

  tab.click("Change the music")
  move_second_song_up(tab)
  tab.click("Save")
  expect lengths(tab) == [8, 8, 8] and marks(tab) == ["Music box · 120 bpm", "Music box · 60 bpm"]

  tab.click("Change the music")
  remove_song(tab, 1)
  expect tab.is_disabled("Remove Music box") and tab.value("Beats a minute") == "60"
  tab.click("Save")
  for before in [[2, 2, 4], [8, 8, 8], [4, 4, 16]] {
    expect lengths(tab) == before and captions(tab) == ["Photo 0", "Photo 1", "Photo 2"]
    tab.click("Undo")
  }

  expect lengths(tab) == [2, 2, 4] and tab.is_disabled("Undo")
}

test "a song is dragged into place, and Enter saves the form" {
  tab = open_form(dance_album())
  tab.drag("Move Polka", "Move Waltz")
  wait(1s)
  tab.press_in("Beats a minute", "enter")
  expect marks(tab) == ["Polka · 120 bpm", "Waltz · 60 bpm"]
  expect cuts(saved_album(tab)) == [4900, 9900, 11_900]
}

test "a change that leaves too few beats, or passes an hour, is refused" {
  var album = album_of(0, List.filled(9, List<Int>()), List.filled(9, 1))
  album.rearrange_songs(medley([music_box(2, 60), music_box(4, 120)]))
  tab = open_form(album)
  remove_song(tab, 2)
  expect refusal(tab) == "That's too short for 9 slides, which need a beat each."
  add_music_box(tab, 899, 60)
  expect refusal(tab) == "The songs would last 60:04 in all, which is over 60 minutes."
  tab.type("Bars of four beats", "898")
  tab.click("Save")
  expect text_of(tab, ".clock") == "0:00 / 60:00" and lengths(tab).sum() == 3600
}

test "a song that takes a removed one's place isn't taken for a correction of it" {
  tab = open_form(dance_album())
  tab.click("Remove Polka")
  add_music_box(tab, 5, 60)
  tab.click("Save")
  expect cuts(saved_album(tab)) == [9300, 20_300, 24_300]
}

test "the form is held back once another tab has corrected a song, heard or not" {
  tab = open_form(dance_album())
  tab.type("Beats a minute", "80")
  var newer = dance_album()
  newer.correct_songs(medley([waltz, Song { ..polka, beat_length: second }]))
  is_heard = each(false, true)
  save_elsewhere(tab, newer, is_heard: is_heard)
  if not is_heard { tab.click("Save") }
  expect text_of(tab, "form .alert").starts_with("This has been changed in another tab")
  expect tab.is_disabled("Save") and saved_album(tab) == newer
}

fn waltz_sound() -> List<u8> { wav_of(drumming(100.0, 0.5, 10)[..sample_rate * 93 / 10]) }
fn polka_sound() -> List<u8> { wav_of(drumming(120.0, 0.3, 5)[..sample_rate * 44 / 10]) }

test "several recordings are added at once, each with its own beat, and one may come twice" {
  tab = open_form(album_of(0, [[], []], [4, 4]))
  tab.add_file("Waltz.wav", "audio/wav", waltz_sound())
  tab.add_file("Polka.wav", "audio/wav", wav_of(drumming(120.0, 0.3, 10)))
  tab.add_file("Hush.wav", "audio/wav", wav_of(List.filled(2 * sample_rate, F32(0.0))))
  tab.add_file("notes.mp3", "audio/mpeg", "Bring a salad.")
  tab.drop_files(css(".listing"), ["Waltz.wav", "notes.mp3", "Polka.wav", "Waltz.wav", "Hush.wav"])
  expect becomes_true(20s, () => tab.count(css("form .alert")) == 1)
  expect text_of(tab, "form .alert")
    == "This browser can't play notes.mp3. No beat could be found in Hush, so type in its tempo."
  expect refusal(tab) == "Hush: Give a tempo from 40 to 240."
  tab.click("Remove Hush")
  tab.click("Save")
  expect marks(tab)
    == ["Music box · 60 bpm", "Waltz · 100 bpm", "Polka · 120 bpm", "Waltz · 100 bpm"]
  tab.click("Undo")
  expect marks(tab).size == 1
  tab.click("Redo")
  wait(1s)

  tab.reload()
  tab.click("Play")
  wait(1s)
  expect text_of(tab, ".clock").ends_with("/ 0:36") and tab.count(css(".transport .warning")) == 0
  expect is_every_file_in_use(tab)
}

fn is_every_file_in_use(tab: BrowserTab) -> Bool {
  delete_unused_files(tab)
  expect becomes_true(5s, () => tab.has_text(css("body"), "Deleted "))
  tab.is_visible("Deleted 0 files.")
}

fn recorded(song: Song, sound: [u8]) -> Song {
  var hash = xxh.Xxh64.new()
  hash.add(sound)
  name = "{song.name()}.wav"
  Song { ..song, recording: Attachment { name, size: sound.size, checksum: hash.digest().hex(16) } }
}

test "a missing recording is named, and choosing it again by either button moves no cut" {
  var album = dance_album()
  album.correct_songs(medley([recorded(waltz, waltz_sound()), recorded(polka, polka_sound())]))
  tab = open_tab("/")
  tab.store_file("media/{album.music.recordings()[0].key()}", waltz_sound())
  open_file(tab, "Show.json", json.encode(album))
  warning = "This browser doesn't have Polka.wav. Choose it again to hear it."
  expect becomes_true(10s, () => text_of(tab, ".transport .warning") == warning)
  tab.click("Play")
  wait(10s)
  expect text_of(tab, ".clock").ends_with("/ 0:13")
    and text_of(tab, ".current .caption") == "Photo 2"

  tab.add_file("Polka.wav", "audio/wav", polka_sound())
  for step in ["Go to the start", "Change the music"] { tab.click(step) }
  expect text_of(tab, ".songs li:has(.badge) .name") == "Polka"
  tab.type(css(each(".fields input[type=file]", ".adding input[type=file]")), "Polka.wav")
  expect becomes_true(10s, () => tab.count(css(".songs .badge")) == 0)
  tab.click("Save")
  wait(1s)
  expect saved_album(tab) == album and is_every_file_in_use(tab)
  tab.reload()
  wait(1s)
  expect tab.count(css(".transport .warning")) == 0
}

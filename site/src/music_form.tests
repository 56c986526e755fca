// The music's form, with one song and then with several.
import json
import test_tabs { BrowserTab, becomes_true, css, open_tab, wait }
import xxh
import ./page_helpers {
  captions, delete_unused_files, lengths, mine, open_album, open_file, open_small, save_elsewhere,
  saved_album, small_album, text_of, wav_of,
}
import ./rules/album { Album }
import ./rules/attachment { Attachment }
import ./rules/helpers { album_of, cuts, dance_album, medley, music_box, polka, trim, waltz }
import ./rules/music { BeatLength, Music, Song, second }
import ./sound/beat_finder { drumming, sample_rate }

with test_tabs

fn open_form(album: Album) -> BrowserTab {
  tab = open_album(album)
  tab.click("Change the music")
  tab
}

fn marks(tab: BrowserTab) -> List<Text> { tab.texts(css(".song-mark strong")) }

fn add_music_box(tab: BrowserTab, bars: Int, tempo: Int) {
  tab.click("Add the music box")
  tab.type("Beats a minute", "{tempo}")
  tab.type("Bars of four beats", "{bars}")
}

fn move_second_song_up(tab: BrowserTab) {
  tab.press_in(css(".songs li:nth-child(2) > button:first-child"), "space")
  for key in ["up", "space"] { tab.press(key) }
}

fn remove_song(tab: BrowserTab, number: Int) {
  tab.click(css(`.songs li:nth-child(` + "{number}" + `) [aria-label^="Remove"]`))
}

// Saves the form, expecting it to stay open and change nothing, and returns why.
fn refusal(tab: BrowserTab) -> Text {
  before = saved_album(tab)
  tab.click("Save")
  expect saved_album(tab) == before
  text_of(tab, "form .alert")
}

test "the slides stretch to fill new music" {
  tab = open_small()
  tab.click("Change the music")
  expect tab.value("Beats a minute") == "60" and tab.value("Bars of four beats") == "3"
  tab.type("Beats a minute", "80")
  tab.type("Bars of four beats", "6")
  expect tab.is_visible("The slides will fill 24 beats, which take 0:18.")
  tab.click("Save")
  expect lengths(tab) == [8, 4, 12] and text_of(tab, ".clock") == "0:00 / 0:18"
  expect text_of(tab, ".song") == "Music box · 80 bpm · 24 beats"

  // The playhead is now past the end of the old music.
  tab.click("Go to the end")
  tab.click("Undo")
  expect lengths(tab) == [4, 2, 6] and text_of(tab, ".clock") == "0:12 / 0:12"
}

test "music that can't be used is refused, with the reason" {
  tab = open_tab("/")
  tab.click("Change the music")
  for (tempo, bars, reason) in [
    ("300", "24", "Give a tempo from 40 to 240."),
    ("100", "", "The music has to last from one beat to 60 minutes."),
    ("100", "3", "That's too short for 16 slides, which need a beat each."),
  ] {
    tab.type("Beats a minute", tempo)
    tab.type("Bars of four beats", bars)
    tab.click("Save")
    expect tab.texts(css("form .alert")) == [reason]
  }

  tab.click("Cancel")
  expect tab.is_disabled("Undo")
}

test "a recording's beat is found, and the slides fill the recording exactly" {
  tab = open_small()
  tab.add_file("Polka.wav", "audio/wav", wav_of(drumming(120.0, 0.3, 10)))
  tab.click("Change the music")
  tab.type(css(".fields input[type=file]"), "Polka.wav")
  expect becomes_true(10s, () => tab.is_visible("The slides will fill 19 beats, which take 0:10."))
  expect tab.value("Beats a minute") == "120"
    and tab.value("Seconds before the first beat") == "0.3"
  tab.click("Save")
  wait(1s)

  tab.reload()
  expect text_of(tab, ".song") == "Polka · 120 bpm · 19 beats" and lengths(tab) == [6, 4, 9]
  expect text_of(tab, ".facts span") == "Slide 1 of 3 · 3.3 s"
  tab.click("Play")
  wait(11s)
  expect text_of(tab, ".facts span") == "Slide 3 of 3 · 4.7 s"
  expect text_of(tab, ".clock") == "0:10 / 0:10" and tab.count(css(".transport .warning")) == 0
}

test "a file that isn't music is refused" {
  tab = open_small()
  tab.add_file("notes.mp3", "audio/mpeg", "Bring a salad.")
  tab.click("Change the music")
  tab.type(css(".fields input[type=file]"), "notes.mp3")
  expect becomes_true(10s, () => tab.is_visible("This browser can't play notes.mp3."))
  expect tab.is_visible("The built-in music box")
}

// The small album, to a recording that it names without a checksum.
fn to_polka(
  size: Int = 1,
  song: Song = Song { length: 12 * second, beat_length: second },
) -> Album {
  var album = small_album()
  album.correct_songs(Music(Song {
    ..song,
    recording: Attachment { name: "Polka.wav", size },
  })) catch _ {
    panic("it has a beat for each slide")
  }

  album
}

test "a show whose recording isn't in this browser says so" {
  tab = open_album(to_polka())
  expect becomes_true(10s, () => tab.count(css(".transport .warning")) == 1)
  expect text_of(tab, ".transport .warning")
    == "This browser doesn't have Polka.wav. Choose it again to hear it."
}

test "a recording of the same name and size as the last is listened to afresh" {
  tab = open_small()
  for tempo in [120, 100] {
    tab.add_file("Mix.wav", "audio/wav", wav_of(drumming(F64(tempo), 0.3, 10)))
    tab.click("Change the music")
    tab.type(css(".fields input[type=file]"), "Mix.wav")
    expect becomes_true(10s, () => tab.value("Beats a minute") == "{tempo}")
    tab.click("Save")
  }
}

test "a show's own recording keeps its grid when it's chosen again, even in an older show" {
  sound = wav_of(drumming(120.0, 0.3, 12))
  tab = open_album(to_polka(size: sound.size))
  tab.add_file("Polka.wav", "audio/wav", sound)
  for _ in 0..2 {
    tab.click("Change the music")
    tab.type("Beats a minute", "99")
    tab.type(css(".fields input[type=file]"), "Polka.wav")
    expect becomes_true(10s, () => tab.value("Beats a minute") == "60")
    tab.click("Save")
    expect lengths(tab) == [4, 2, 6] and tab.count(css(".transport .warning")) == 0
  }
}

fn expect_saved_unchanged(song: Song) {
  tab = open_album(to_polka(song: song))
  tab.click("Change the music")
  tab.click("Save")
  expect tab.count(css("dialog form")) == 0 and tab.is_disabled("Undo")
}

test "saving the music's form again doesn't round a tempo of 92.504" {
  expect_saved_unchanged(Song { length: 20 * second, beat_length: 648_621 })
}

type LeadIn = Int where 0 <= it <= 5 * second

test "any music is the same after its form is opened and saved" (
  beat_length: BeatLength,
  first_beat: LeadIn,
) {
  set_time_limit(2m)
  expect_saved_unchanged(Song { length: 10 * second, beat_length, first_beat })
}

test "one song is corrected or replaced, and the cuts in the other stay on their beats" {
  tab = open_form(dance_album())
  tab.click("Edit Polka")
  expect tab.value("Beats a minute") == "120"
    and tab.value("Seconds before the first beat") == "0.2"
  tab.type("Beats a minute", "60")
  tab.click("Save")
  expect lengths(tab) == [4, 4, 2, 2] and cuts(saved_album(tab)) == [4500, 9500, 11_500]

  tab.click("Undo")
  expect saved_album(tab) == dance_album()
  for step in ["Change the music", "Use the music box", "Save"] { tab.click(step) }
  expect marks(tab) == ["Music box · 60 bpm", "Polka · 120 bpm"]
  expect lengths(tab) == [4, 4, 4, 4] and cuts(saved_album(tab)) == [4000, 8200, 10_200]
  expect saved_album(tab).music.length() == 12_400_000
}

test "the form opens on the song that's playing, which keeps its tempo if no beat is found" {
  var album = mine()
  album.rearrange_songs(medley([music_box(2, 60), music_box(2, 120)]))
  trim(edit album, [4, 4, 4, 4])
  tab = open_album(album)
  tab.add_file("Hush.wav", "audio/wav", wav_of(List.filled(4 * sample_rate, F32(0.0))))
  tab.type("Playhead", "10")
  tab.click("Change the music")
  expect tab.value("Beats a minute") == "120"

  tab.type(css(".fields input[type=file]"), "Hush.wav")
  expect becomes_true(
    10s,
    () => tab.is_visible("No beat could be found in it, so type in its tempo."),
  )
  expect tab.value("Beats a minute") == "120"
  tab.click("Save")
  expect marks(tab) == ["Music box · 60 bpm", "Hush · 120 bpm"] and lengths(tab) == [4, 4, 4, 4]
}

test "a song that can't be used is named, with the reason" {
  tab = open_form(dance_album(beats: [8, 2, 2, 4]))
  tab.click("Edit Polka")
  tab.type("Beats a minute", "40")
  expect refusal(tab) == "3 slides start in Polka and need a beat each, but it would have only 2."
  tab.type("Beats a minute", "")
  tab.click("Edit Waltz")
  expect refusal(tab) == "Polka: Give a tempo from 40 to 240."
  expect text_of(tab, ".source") == "Polka.wav"
}

test "songs are added, moved and removed, and each save is one step to undo" {
  tab = open_form(album_of(0, [[], [], []], [2, 2, 4]))
  expect tab.is_disabled("Remove Music box")
  add_music_box(tab, 4, 120)
  expect text_of(tab, "form p[role=status]")
    == "The slides will fill 24 beats, which take 0:16. The whole show will be stretched to fit."
  tab.click("Save")
  expect lengths(tab) == [4, 4, 16]

  tab.click("Change the music")
  move_second_song_up(tab)
  tab.click("Save")
  expect lengths(tab) == [8, 8, 8] and marks(tab) == ["Music box · 120 bpm", "Music box · 60 bpm"]

  tab.click("Change the music")
  remove_song(tab, 1)
  expect tab.is_disabled("Remove Music box") and tab.value("Beats a minute") == "60"
  tab.click("Save")
  for before in [[2, 2, 4], [8, 8, 8], [4, 4, 16]] {
    expect lengths(tab) == before and captions(tab) == ["Photo 0", "Photo 1", "Photo 2"]
    tab.click("Undo")
  }

  expect lengths(tab) == [2, 2, 4] and tab.is_disabled("Undo")
}

test "a song is dragged into place, and Enter saves the form" {
  tab = open_form(dance_album())
  tab.drag("Move Polka", "Move Waltz")
  wait(1s)
  tab.press_in("Beats a minute", "enter")
  expect marks(tab) == ["Polka · 120 bpm", "Waltz · 60 bpm"]
  expect cuts(saved_album(tab)) == [4900, 9900, 11_900]
}

test "a change that leaves too few beats, or passes an hour, is refused" {
  var album = album_of(0, List.filled(9, List<Int>()), List.filled(9, 1))
  album.rearrange_songs(medley([music_box(2, 60), music_box(4, 120)]))
  tab = open_form(album)
  remove_song(tab, 2)
  expect refusal(tab) == "That's too short for 9 slides, which need a beat each."
  add_music_box(tab, 899, 60)
  expect refusal(tab) == "The songs would last 60:04 in all, which is over 60 minutes."
  tab.type("Bars of four beats", "898")
  tab.click("Save")
  expect text_of(tab, ".clock") == "0:00 / 60:00" and lengths(tab).sum() == 3600
}

test "a song that takes a removed one's place isn't taken for a correction of it" {
  tab = open_form(dance_album())
  tab.click("Remove Polka")
  add_music_box(tab, 5, 60)
  tab.click("Save")
  expect cuts(saved_album(tab)) == [9300, 20_300, 24_300]
}

test "the form is held back once another tab has corrected a song, heard or not" {
  tab = open_form(dance_album())
  tab.type("Beats a minute", "80")
  var newer = dance_album()
  newer.correct_songs(medley([waltz, Song { ..polka, beat_length: second }]))
  is_heard = each(false, true)
  save_elsewhere(tab, newer, is_heard: is_heard)
  if not is_heard { tab.click("Save") }
  expect text_of(tab, "form .alert").starts_with("This has been changed in another tab")
  expect tab.is_disabled("Save") and saved_album(tab) == newer
}

fn waltz_sound() -> List<u8> { wav_of(drumming(100.0, 0.5, 10)[..sample_rate * 93 / 10]) }
fn polka_sound() -> List<u8> { wav_of(drumming(120.0, 0.3, 5)[..sample_rate * 44 / 10]) }

test "several recordings are added at once, each with its own beat, and one may come twice" {
  tab = open_form(album_of(0, [[], []], [4, 4]))
  tab.add_file("Waltz.wav", "audio/wav", waltz_sound())
  tab.add_file("Polka.wav", "audio/wav", wav_of(drumming(120.0, 0.3, 10)))
  tab.add_file("Hush.wav", "audio/wav", wav_of(List.filled(2 * sample_rate, F32(0.0))))
  tab.add_file("notes.mp3", "audio/mpeg", "Bring a salad.")
  tab.drop_files(css(".listing"), ["Waltz.wav", "notes.mp3", "Polka.wav", "Waltz.wav", "Hush.wav"])
  expect becomes_true(20s, () => tab.count(css("form .alert")) == 1)
  expect text_of(tab, "form .alert")
    == "This browser can't play notes.mp3. No beat could be found in Hush, so type in its tempo."
  expect refusal(tab) == "Hush: Give a tempo from 40 to 240."
  tab.click("Remove Hush")
  expect tab.count(css("form .alert")) == 0
  tab.click("Save")
  expect marks(tab)
    == ["Music box · 60 bpm", "Waltz · 100 bpm", "Polka · 120 bpm", "Waltz · 100 bpm"]
  tab.click("Undo")
  expect marks(tab).size == 1
  tab.click("Redo")
  wait(1s)

  tab.reload()
  tab.click("Play")
  wait(1s)
  expect text_of(tab, ".clock").ends_with("/ 0:36") and tab.count(css(".transport .warning")) == 0
  expect is_every_file_in_use(tab)
}

fn is_every_file_in_use(tab: BrowserTab) -> Bool {
  delete_unused_files(tab)
  expect becomes_true(5s, () => tab.has_text(css("body"), "Deleted "))
  tab.is_visible("Deleted 0 files.")
}

fn recorded(song: Song, sound: [u8]) -> Song {
  var hash = xxh.Xxh64.new()
  hash.add(sound)
  name = "{song.name()}.wav"
  Song { ..song, recording: Attachment { name, size: sound.size, checksum: hash.digest().hex(16) } }
}

test "a missing recording is named, and choosing it again by either button moves no cut" {
  var album = dance_album()
  album.correct_songs(medley([recorded(waltz, waltz_sound()), recorded(polka, polka_sound())]))
  tab = open_tab("/")
  tab.store_file("media/{album.music.recordings()[0].key()}", waltz_sound())
  open_file(tab, "Show.json", json.encode(album))
  warning = "This browser doesn't have Polka.wav. Choose it again to hear it."
  expect becomes_true(10s, () => text_of(tab, ".transport .warning") == warning)
  tab.click("Play")
  wait(10s)
  expect text_of(tab, ".clock").ends_with("/ 0:13")
    and text_of(tab, ".current .caption") == "Photo 2"

  tab.add_file("Polka.wav", "audio/wav", polka_sound())
  for step in ["Go to the start", "Change the music"] { tab.click(step) }
  expect text_of(tab, ".songs li:has(.badge) .name") == "Polka"
  tab.type(css(each(".fields input[type=file]", ".adding input[type=file]")), "Polka.wav")
  expect becomes_true(10s, () => tab.count(css(".songs .badge")) == 0)
  tab.click("Save")
  wait(1s)
  expect saved_album(tab) == album and is_every_file_in_use(tab)
  tab.reload()
  wait(1s)
  expect tab.count(css(".transport .warning")) == 0
}

import test_tabs { becomes_true, css, open_tab, wait }
import ./pages { lengths, open_album, open_small, small_album, text_of, wav_of }
import ./rules/album { Album }
import ./rules/attachment { Attachment }
import ./rules/music { BeatLength, Music, Song, second }
import ./sound/beat_finder { drumming }

with test_tabs

test "the slides stretch to fill new music" {
  tab = open_small()
  tab.click("Change the music")
  expect tab.value("Beats a minute") == "60" and tab.value("Bars of four beats") == "3"
  tab.type("Beats a minute", "80")
  tab.type("Bars of four beats", "6")
  expect tab.is_visible("The slides will fill 24 beats, which take 0:18.")
  tab.click("Save")
  expect lengths(tab) == [8, 4, 12] and text_of(tab, ".clock") == "0:00 / 0:18"
  expect text_of(tab, ".song") == "Music box · 80 bpm · 24 beats"

  // The playhead is now past the end of the old music.
  tab.click("Go to the end")
  tab.click("Undo")
  expect lengths(tab) == [4, 2, 6] and text_of(tab, ".clock") == "0:12 / 0:12"
}

test "music that can't be used is refused, with the reason" {
  tab = open_tab("/")
  tab.click("Change the music")
  for (tempo, bars, reason) in [
    ("300", "24", "Give a tempo from 40 to 240."),
    ("100", "", "The music has to last from one beat to 60 minutes."),
    ("100", "3", "That's too short for 16 slides, which need a beat each."),
  ] {
    tab.type("Beats a minute", tempo)
    tab.type("Bars of four beats", bars)
    tab.click("Save")
    expect tab.texts(css("form .alert")) == [reason]
  }

  tab.click("Cancel")
  expect tab.is_disabled("Undo")
}

test "a recording's beat is found, and the slides fill the recording exactly" {
  tab = open_small()
  tab.add_file("Polka.wav", "audio/wav", wav_of(drumming(120.0, 0.3, 10)))
  tab.click("Change the music")
  tab.type(css(".fields input[type=file]"), "Polka.wav")
  expect becomes_true(10s, () => tab.is_visible("The slides will fill 19 beats, which take 0:10."))
  expect tab.value("Beats a minute") == "120"
    and tab.value("Seconds before the first beat") == "0.3"
  tab.click("Save")
  wait(1s)

  tab.reload()
  expect text_of(tab, ".song") == "Polka · 120 bpm · 19 beats" and lengths(tab) == [6, 4, 9]
  expect text_of(tab, ".facts span") == "Slide 1 of 3 · 3.3 s"
  tab.click("Play")
  wait(11s)
  expect text_of(tab, ".facts span") == "Slide 3 of 3 · 4.7 s"
  expect text_of(tab, ".clock") == "0:10 / 0:10" and tab.count(css(".transport .warning")) == 0
}

test "a file that isn't music is refused" {
  tab = open_small()
  tab.add_file("notes.mp3", "audio/mpeg", "Bring a salad.")
  tab.click("Change the music")
  tab.type(css(".fields input[type=file]"), "notes.mp3")
  expect becomes_true(10s, () => tab.is_visible("This browser can't play notes.mp3."))
  expect tab.is_visible("The built-in music box")
}

// The small album, to a recording that it names without a checksum.
fn to_polka(
  size: Int = 1,
  song: Song = Song { length: 12 * second, beat_length: second },
) -> Album {
  var album = small_album()
  album.correct_songs(Music(Song {
    ..song,
    recording: Attachment { name: "Polka.wav", size },
  })) catch _ {
    panic("it has a beat for each slide")
  }

  album
}

test "a show whose recording isn't in this browser says so" {
  tab = open_album(to_polka())
  expect becomes_true(10s, () => tab.count(css(".transport .warning")) == 1)
  expect text_of(tab, ".transport .warning")
    == "This browser doesn't have Polka.wav. Choose it again to hear it."
}

test "a recording of the same name and size as the last is listened to afresh" {
  tab = open_small()
  for tempo in [120, 100] {
    tab.add_file("Mix.wav", "audio/wav", wav_of(drumming(F64(tempo), 0.3, 10)))
    tab.click("Change the music")
    tab.type(css(".fields input[type=file]"), "Mix.wav")
    expect becomes_true(10s, () => tab.value("Beats a minute") == "{tempo}")
    tab.click("Save")
  }
}

test "a show's own recording keeps its grid when it's chosen again, even in an older show" {
  sound = wav_of(drumming(120.0, 0.3, 12))
  tab = open_album(to_polka(size: sound.size))
  tab.add_file("Polka.wav", "audio/wav", sound)
  for _ in 0..2 {
    tab.click("Change the music")
    tab.type("Beats a minute", "99")
    tab.type(css(".fields input[type=file]"), "Polka.wav")
    expect becomes_true(10s, () => tab.value("Beats a minute") == "60")
    tab.click("Save")
    expect lengths(tab) == [4, 2, 6] and tab.count(css(".transport .warning")) == 0
  }
}

fn expect_saved_unchanged(song: Song) {
  tab = open_album(to_polka(song: song))
  tab.click("Change the music")
  tab.click("Save")
  expect tab.count(css("dialog form")) == 0 and tab.is_disabled("Undo")
}

test "saving the music's form again doesn't round a tempo of 92.504" {
  expect_saved_unchanged(Song { length: 20 * second, beat_length: 648_621 })
}

type LeadIn = Int where 0 <= it <= 5 * second

test "any music is the same after its form is opened and saved" (
  beat_length: BeatLength,
  first_beat: LeadIn,
) {
  set_time_limit(2m)
  expect_saved_unchanged(Song { length: 10 * second, beat_length, first_beat })
}

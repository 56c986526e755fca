// The playhead, the keys and the presentation.
import test_tabs { css, open_tab, wait }
import ./page_helpers { captions, lengths, open_album, open_small, text_of, with_lead_in }
import ./rules/helpers { dance_album, medley, music_box, polka, waltz }
import ./rules/music { Song }

with test_tabs

test "the timeline has a card for each slide" {
  tab = open_small()
  expect captions(tab) == ["Photo 0", "Photo 1", "Photo 2"] and lengths(tab) == [4, 2, 6]
}

test "the slide changes on the beat, and the show stops when the music does" {
  tab = open_small()
  tab.click("Play")
  wait(3900ms)
  expect text_of(tab, ".screen strong") == "Photo 0"
  wait(200ms)
  expect text_of(tab, ".screen strong") == "Photo 1"
  expect text_of(tab, ".facts > *") == "Slide 2 of 3 · 2.0 s | 0.5 s each for 4 people"
  wait(9s)
  expect text_of(tab, ".clock") == "0:12 / 0:12" and text_of(tab, ".screen strong") == "Photo 2"

  tab.click("Play")
  wait(1100ms)
  tab.click("Pause")
  wait(5s)
  expect text_of(tab, ".clock") == "0:01 / 0:12"
}

test "after a lead-in the slides still change on the beat, and the last plays out the tail" {
  tab = open_album(with_lead_in())
  tab.click("Play")
  for (pause, facts) in [
    (3800ms, "Slide 1 of 3 · 3.9 s"),
    (200ms, "Slide 2 of 3 · 1.2 s"),
    (1100ms, "Slide 2 of 3 · 1.2 s"),
    (200ms, "Slide 3 of 3 · 4.2 s"),
    (4100ms, "Slide 3 of 3 · 4.2 s"),
  ] {
    wait(pause)
    expect text_of(tab, ".facts span") == facts and tab.is_visible("Pause")
  }

  wait(200ms)
  expect tab.is_visible("Play")
}

test "the slides keep time across the join between two songs, in Play and in Present" {
  tab = open_album(dance_album())
  tab.click(each("Play", "Present"))
  for (pause, facts) in [
    (4400ms, "Slide 1 of 4 · 4.5 s"),
    (5000ms, "Slide 2 of 4 · 5.0 s"),
    (200ms, "Slide 3 of 4 · 2.0 s"),
    (1800ms, "Slide 3 of 4 · 2.0 s"),
    (200ms, "Slide 4 of 4 · 2.2 s"),
  ] {
    wait(pause)
    expect text_of(tab, ".facts span") == facts
  }

  wait(3s)
  expect text_of(tab, ".clock") == "0:13 / 0:13"
}

test "the timeline marks each song with its name and tempo, and counts its bars from 1" {
  var album = dance_album()
  album.rearrange_songs(medley([Song { ..waltz, length: 10_000_000 }, polka, music_box(1, 80)]))
  tab = open_album(album)
  expect text_of(tab, ".song") == "3 songs · 21 beats"
  expect text_of(tab, ".song-mark strong")
    == "Waltz · 60 bpm | Polka · 120 bpm | Music box · 80 bpm"
  expect tab.texts(css(".bars span")) == ["1", "2", "3", "1", "2", "1"]

  track = tab.bounding_box(css(".track"))
  lines = tab.bounding_boxes(css(".bars span")).map(bar => (bar.x - track.x) / track.width * 21.0)
  expect lines.map(line => line.to_fixed(1)) == ["0.0", "4.0", "8.0", "9.0", "13.0", "17.0"]
  for (line, place) in [("8", "Waltz, bar 3, beat 1"), ("10", "Polka, bar 1, beat 2")] {
    tab.type("Playhead", line)
    expect tab.attribute("Playhead", "aria-valuetext") == place
  }
}

test "the playhead goes to a beat or a card, and plays on from there" {
  tab = open_small()
  tab.type("Playhead", "5")
  expect text_of(tab, ".clock") == "0:05 / 0:12" and text_of(tab, ".current .caption") == "Photo 1"
  tab.click("Play")
  wait(300ms)
  tab.click(css(".slide .caption", text: "Photo 2"))
  wait(1100ms)
  expect text_of(tab, ".clock") == "0:07 / 0:12"
}

test "the presentation plays from the start, one slide at a time, and stops when it's left" {
  tab = open_small()
  tab.click("Go to the end")
  tab.click("Present")
  expect text_of(tab, ".hall strong") == "Photo 0"
  wait(4100ms)
  expect text_of(tab, ".hall strong") == "Photo 1"
  tab.press("escape")
  wait(3s)
  expect tab.count(css(".hall")) == 0 and text_of(tab, ".clock") == "0:04 / 0:12"
}

test "the keys play, step, pin and undo, but not while someone is typing" {
  tab = open_small()
  for key in ["l", "l", "j", "p"] { tab.press(key) }
  expect text_of(tab, ".slide:has(.pin) .caption") == "Photo 1"
  tab.press("ctrl+z")
  expect tab.count(css(".slide .pin")) == 0
  tab.press("space")
  wait(1100ms)
  tab.press("k")
  tab.type("Title of the show", "jpk lf")
  wait(2s)
  expect text_of(tab, ".clock") == "0:05 / 0:12" and tab.count(css(".slide .pin")) == 0
}

test "the playhead is drawn over its beat, and stays in view on a wide timeline" {
  tab = open_small()
  tab.type("Playhead", "9")
  (track, line) = (tab.bounding_box(css(".track")), tab.bounding_box(css(".playhead")))
  expect ((line.x + line.width / 2.0 - track.x) / track.width * 12.0).to_fixed(2) == "9.00"

  example = open_tab("/", browser: "another")
  example.click("Wider beats")
  wait(1s)
  (frame, followed) = (example.bounding_box(css("#track")), example.bounding_box(css(".playhead")))
  expect example.bounding_box(css(".track")).width > 1.5 * frame.width
  expect frame.x < followed.x < frame.x + frame.width
}

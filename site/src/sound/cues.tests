import ../rules/helpers { medley, polka, waltz }

fn cued_at(milliseconds: Int) -> List<Text> {
  cues_from(medley([waltz, polka, waltz]), milliseconds * 1000)
    .map(cue => "{cue.song.name()} {cue.start / 1000} {cue.skipped / 1000} {cue.beat()}")
}

test "the songs are cued back to back, from wherever the playhead is" {
  expect cued_at(0) == ["Waltz 0 0 0", "Polka 9300 0 0", "Waltz 13700 0 0"]
  expect cued_at(9299) == ["Waltz 0 9299 7", "Polka 9300 0 0", "Waltz 13700 0 0"]
  expect cued_at(9400) == ["Polka 9300 100 0", "Waltz 13700 0 0"]
  expect cued_at(13_700) == ["Waltz 13700 0 0"]
  expect cued_at(16_200) == ["Waltz 13700 2500 2"]
  expect cued_at(23_000).is_empty()
}

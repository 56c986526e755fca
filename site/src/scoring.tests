import test_tabs { css }
import ./pages { lengths, open_small, text_of }

with test_tabs

test "the slides stretch to fill new music" {
  tab = open_small()
  tab.click("Change the music")
  expect tab.value("Beats a minute") == "60" and tab.value("Bars of four beats") == "3"
  tab.type("Beats a minute", "80")
  tab.type("Bars of four beats", "6")
  expect tab.is_visible("The slides will fill 24 beats, which take 0:18.")
  tab.click("Save")
  expect lengths(tab) == [8, 4, 12] and text_of(tab, ".clock") == "0:00 / 0:18"
  expect text_of(tab, ".song") == "Music box · 80 bpm · 24 beats"

  // The playhead is now past the end of the old music.
  tab.click("Go to the end")
  tab.click("Undo")
  expect lengths(tab) == [4, 2, 6] and text_of(tab, ".clock") == "0:12 / 0:12"
}

test "music that can't be used is refused, with the reason" {
  tab = test_tabs.open_tab("/")
  tab.click("Change the music")
  for (tempo, bars, reason) in [
    ("300", "24", "Give a tempo from 40 to 240."),
    ("100", "", "The music has to last from one beat to 60 minutes."),
    ("100", "3", "That's too short for 16 slides, which need a beat each."),
  ] {
    tab.type("Beats a minute", tempo)
    tab.type("Bars of four beats", bars)
    tab.click("Save")
    expect tab.texts(css("form .alert")) == [reason]
  }

  tab.click("Cancel")
  expect tab.is_disabled("Undo")
}

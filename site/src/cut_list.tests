// The cut list, as it's downloaded.
import test_tabs
import ./page_helpers { choose_from_file, download_cut_list, open_album, open_small, with_lead_in }

with test_tabs

test "the cut list gives each slide's start and end" {
  tab = open_small()
  expect download_cut_list(tab).map(cells => cells.join(",")) == [
    "1,0.000,4.000,4,Photo 0,1950,Ann Lee,,Music box",
    "2,4.000,6.000,2,Photo 1,1951,Ann Lee; Bob Lee; Cy Lee; Di Lee,,Music box",
    "3,6.000,12.000,6,Photo 2,1952,Ann Lee; Bob Lee,,Music box",
  ]
}

test "the cut list follows a lead-in, a tempo that isn't whole, and a cut that has been moved" {
  tab = open_album(with_lead_in())
  tab.press_in("Cut after Photo 1", "right")
  expect download_cut_list(tab).map(cells => cells[1..4].join(","))
    == ["0.000,3.907,4", "3.907,5.853,3", "5.853,9.501,5"]
}

test "the cut list starts with the mark that tells a spreadsheet how to read its accents" {
  tab = open_small()
  choose_from_file(tab, "Download the cut list")
  expect tab.downloads()[0].body.starts_with("\u{feff}Slide,")
}

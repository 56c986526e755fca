// A show that has been replaced is kept, and File brings it back.
import test_tabs { BrowserTab, css, open_tab, wait }
import ./pages { mine, open_album, saved_album }

with test_tabs

fn choose(tab: BrowserTab, item: Str) {
  for step in ["File", item] { tab.click(step) }
}

fn replace_by(tab: BrowserTab, item: Str) {
  choose(tab, item)
  tab.click("Replace")
}

fn retitle(tab: BrowserTab, title: Str) {
  tab.type("Title of the show", title)
  tab.press("enter")
}

// What File offers to bring back.
fn offers(tab: BrowserTab) -> List<Text> {
  tab.click("File")
  items = tab.texts(css("[role=menuitem]"))
  tab.press("escape")
  items.filter(item => item.starts_with("Bring back"))
}

test "a replaced show comes back whole after a reload, an edit in another tab or 200 edits" {
  set_time_limit(2m)
  var show = mine()
  show.set_pinned(1, true)
  show.move_cut(0, 1)
  tab = open_album(show)
  replace_by(tab, "Start a new show")
  tab.click("Undo")
  expect saved_album(tab) == show

  replace_by(tab, "Start a new show")
  match each("reload", "another tab", "200 edits") {
    "reload" => tab.reload()
    "another tab" => retitle(open_tab("/"), "Second")
    else => for edits in 1..=200 { retitle(tab, "{edits % 2}") }
  }

  wait(1s)
  newer = saved_album(tab)
  expect offers(tab) == ["Bring back “Mine”"]
  replace_by(tab, "Bring back “Mine”")
  expect saved_album(tab) == show and offers(tab) == ["Bring back “{newer.title}”"]
}

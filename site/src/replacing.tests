// A show that has been replaced is kept, and File brings it back.
import json
import test_tabs { BrowserTab, css, open_tab, wait }
import ./example/example { example_album }
import ./pages { mine, open_album, save_elsewhere, saved_album, small_album, text_of }
import ./rules/album { Album }

with test_tabs

fn choose(tab: BrowserTab, item: Str) {
  for step in ["File", item] { tab.click(step) }
}

fn replace_by(tab: BrowserTab, item: Str) {
  choose(tab, item)
  tab.click("Replace")
}

fn retitle(tab: BrowserTab, title: Str) {
  tab.type("Title of the show", title)
  tab.press("enter")
}

// What File offers to bring back.
fn offers(tab: BrowserTab) -> List<Text> {
  tab.click("File")
  items = tab.texts(css("[role=menuitem]"))
  tab.press("escape")
  items.filter(item => item.starts_with("Bring back"))
}

test "a replaced show comes back whole after a reload, an edit in another tab or 200 edits" {
  set_time_limit(2m)
  var show = mine()
  show.set_pinned(1, true)
  show.move_cut(0, 1)
  tab = open_album(show)
  replace_by(tab, "Start a new show")
  tab.click("Undo")
  expect saved_album(tab) == show

  replace_by(tab, "Start a new show")
  match each("reload", "another tab", "200 edits") {
    "reload" => tab.reload()
    "another tab" => retitle(open_tab("/"), "Second")
    else => for edits in 1..=200 { retitle(tab, "{edits % 2}") }
  }

  wait(1s)
  newer = saved_album(tab)
  expect offers(tab) == ["Bring back “Mine”"]
  replace_by(tab, "Bring back “Mine”")
  expect saved_album(tab) == show and offers(tab) == ["Bring back “{newer.title}”"]
}

type Step =
  | start_afresh
  | open_example
  | open_file
  | bring_back
  | edit_here
  | edit_elsewhere
  | undo
  | redo
  | reload

type Steps = List<Step> where it.size <= 10

// Takes a step that replaces the show, as far as its question. Returns false if it isn't offered.
fn begin_replacing(tab: BrowserTab, step: Step) -> Bool {
  match step {
    :start_afresh => choose(tab, "Start a new show")
    :open_example => choose(tab, "Open the example")
    :bring_back => choose(tab, offers(tab).first() else return false)
    else => tab.type(css("header input[type=file]"), "Test.json")
  }

  wait(1s)
  true
}

// The page's promise stands until a question has warned of its end, or the show is open again.
test "whatever is done next, a replaced show is offered until it's back or its loss was agreed to" (
  steps: Steps,
) {
  set_time_limit(4m)
  tab = open_album(mine())
  tab.add_file("Test.json", "application/json", json.encode(small_album()))
  example = example_album()
  var promised: Album? = none
  for index, step in [Step.start_afresh] + steps {
    before = saved_album(tab)
    match step {
      :edit_here => retitle(tab, "Edit {index}")
      :edit_elsewhere => {
        var newer = copy before
        newer.title = "Edit {index}"
        save_elsewhere(tab, newer, is_heard: true)
      }
      :undo => if tab.is_enabled("Undo") { tab.click("Undo") }
      :redo => if tab.is_enabled("Redo") { tab.click("Redo") }
      :reload => tab.reload()
      else => if begin_replacing(tab, step) and before != example {
        question = text_of(tab, "dialog")
        tab.click("Replace")
        if promised is some(last) and last != before and last != saved_album(tab) {
          expect question.contains("“{last.title}”, would be lost")
        }

        promised = before
      }
    }

    // Undo and Redo may take a replacement back, or make it again.
    if step is :undo | :redo and promised == saved_album(tab) {
      promised = if offers(tab) == ["Bring back “{before.title}”"] { before } else { none }
    }

    expect offers(tab) != ["Bring back “{example.title}”"]
    if promised is some(last) { expect offers(tab) == ["Bring back “{last.title}”"] }
  }

  last = promised else return
  tab.reload()
  _ = begin_replacing(tab, :bring_back)
  if saved_album(tab) != example and tab.is_visible("Replace") { tab.click("Replace") }
  expect saved_album(tab) == last
}

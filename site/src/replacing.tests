// A show that has been replaced is kept, and File brings it back.
import json
import random
import test_tabs { BrowserTab, css, open_tab, wait }
import ./example/example { example_album }
import ./page_helpers {
  choose_from_file, mine, open_album, open_file, replace_by, retitle, save_elsewhere, saved_album,
  small_album, text_of,
}
import ./rules/album { Album }

with test_tabs

// What File offers to bring back.
fn offers(tab: BrowserTab) -> List<Text> {
  tab.click("File")
  items = tab.texts(css("[role=menuitem]"))
  tab.press("escape")
  items.filter(item => item.starts_with("Bring back"))
}

test "a replaced show comes back whole after a reload, an edit in another tab or 200 edits" {
  set_time_limit(2m)
  var show = mine()
  show.set_pinned(1, true)
  show.move_cut(0, 1)
  tab = open_album(show)
  replace_by(tab, "Start a new show")
  tab.click("Undo")
  expect saved_album(tab) == show

  replace_by(tab, "Start a new show")
  match each("reload", "another tab", "200 edits") {
    "reload" => tab.reload()
    "another tab" => retitle(open_tab("/"), "Second")
    else => for edits in 1..=200 { retitle(tab, "{edits % 2}") }
  }

  wait(1s)
  newer = saved_album(tab)
  expect offers(tab) == ["Bring back “Mine”"]
  replace_by(tab, "Bring back “Mine”")
  expect saved_album(tab) == show and offers(tab) == ["Bring back “{newer.title}”"]
}

test "the untouched example is never kept, and the question names a show that would be lost" {
  tab = open_album(mine())
  expect offers(tab).is_empty()
  choose_from_file(tab, "Open the example")
  expect tab.has_text(css("dialog"), "will be kept") and not tab.has_text(css("dialog"), "lost")
  tab.click("Replace")
  choose_from_file(tab, "Start a new show")
  expect offers(tab) == ["Bring back “Mine”"]

  retitle(tab, "Second")
  choose_from_file(tab, "Open the example")
  expect tab.has_text(css("dialog"), "The show that you replaced before, “Mine”, would be lost.")
  tab.click("Cancel")
  tab.reload()
  expect saved_album(tab).title == "Second" and offers(tab) == ["Bring back “Mine”"]

  retitle(tab, "")
  replace_by(tab, "Open the example")
  expect offers(tab) == ["Bring back the untitled show"]
}

test "Undo and Redo of a replacement each leave the right show open, and the right one offered" {
  tab = open_album(mine())
  replace_by(tab, "Start a new show")
  tab.click("Undo")
  expect saved_album(tab) == mine() and offers(tab) == ["Bring back “Mine”"]

  tab.click("Redo")
  retitle(tab, "Second")
  replace_by(tab, "Open the example")
  expect offers(tab) == ["Bring back “Second”"]
  tab.click("Undo")
  expect saved_album(tab).title == "Second" and offers(tab) == ["Bring back “Mine”"]
  tab.click("Redo")
  expect saved_album(tab) == example_album() and offers(tab) == ["Bring back “Second”"]
}

test "undoing Bring back keeps the show that had come back, or is refused if there's no room" {
  tab = open_album(mine())
  replace_by(tab, "Start a new show")
  retitle(tab, "Second")
  replace_by(tab, "Bring back “Mine”")
  tab.set_storage_full(true)
  tab.click("Undo")
  expect tab.has_text(css(".toast"), "no room for both shows")
  expect tab.value("Title of the show") == "Mine" and offers(tab) == ["Bring back “Second”"]

  tab.set_storage_full(false)
  tab.click("Undo")
  tab.reload()
  expect saved_album(tab).title == "Second" and offers(tab) == ["Bring back “Mine”"]
}

test "with no room, the page doesn't say that a show is kept, and the one before stays" {
  tab = open_album(mine())
  replace_by(tab, "Start a new show")
  retitle(tab, "Second")
  fills_while_asking = each(false, true)
  tab.set_storage_full(not fills_while_asking)
  choose_from_file(tab, "Open the example")
  if fills_while_asking {
    tab.set_storage_full(true)
    tab.click("Replace")
    wait(1s)
  }

  expect tab.has_text(css("dialog"), "no room to keep it")
    and not tab.has_text(css("dialog"), "kept")
  expect tab.value("Title of the show") == "Second"
  tab.click("Replace")
  expect tab.value("Title of the show") == example_album().title
  expect offers(tab) == ["Bring back “Mine”"]
  tab.click("Undo")
  expect tab.value("Title of the show") == "Second"

  tab.set_storage_full(false)
  replace_by(tab, "Bring back “Mine”")
  tab.reload()
  expect saved_album(tab) == mine() and offers(tab) == ["Bring back “Second”"]
}

test "the question is asked again if another tab has meanwhile replaced the show, heard or not" {
  tab = open_album(mine())
  choose_from_file(tab, "Open the example")
  is_heard = each(false, true)
  tab.store(:unsent, "kept album", json.encode(mine()), is_heard: is_heard)
  save_elsewhere(tab, small_album(), is_heard: is_heard)
  tab.click("Replace")
  wait(1s)
  expect saved_album(tab) == small_album()
  expect tab.has_text(css("dialog"), "Replace “Test”?")
    and tab.has_text(css("dialog"), "“Mine”, would be lost")
}

test "what another tab does while the question is open is kept with the show" {
  (tab, other) = (open_album(mine()), open_tab("/"))
  choose_from_file(tab, "Start a new show")
  retitle(other, "Ours")
  tab.click("Replace")
  wait(1s)
  expect offers(other) == ["Bring back “Ours”"]
}

type Step =
  | start_afresh
  | open_example
  | open_file
  | reopen_kept
  | edit_here
  | edit_elsewhere
  | undo
  | redo
  | reload

// Takes a step that replaces the show, as far as its question. Returns false if it isn't offered.
fn begin_replacing(tab: BrowserTab, step: Step) -> Bool {
  match step {
    :start_afresh => choose_from_file(tab, "Start a new show")
    :open_example => choose_from_file(tab, "Open the example")
    :reopen_kept => choose_from_file(tab, offers(tab).first() else return false)
    else => open_file(tab, "Test.json", json.encode(small_album()))
  }

  wait(1s)
  true
}

// The page's promise stands until a question has warned of its end, or the show is open again.
test "whatever is done next, a replaced show is offered until it's back or its loss was agreed to" {
  set_time_limit(4m)
  tab = open_album(mine())
  example = example_album()
  var dice = random.new(each(1..=3)), promised: Album? = none
  for index in 0..40 {
    step = if index == 0 { Step.start_afresh } else { Step.all[dice.below(Step.all.size)] }
    before = saved_album(tab)
    match step {
      :edit_here => retitle(tab, "Edit {index}")
      :edit_elsewhere => {
        var newer = copy before
        newer.title = "Edit {index}"
        save_elsewhere(tab, newer, is_heard: true)
      }
      :undo => if tab.is_enabled("Undo") { tab.click("Undo") }
      :redo => if tab.is_enabled("Redo") { tab.click("Redo") }
      :reload => tab.reload()
      else => if begin_replacing(tab, step) and before != example {
        question = text_of(tab, "dialog")
        tab.click("Replace")
        if promised is some(last) and last != before and last != saved_album(tab) {
          expect question.contains("“{last.title}”, would be lost")
        }

        promised = before
      }
    }

    offered = offers(tab)

    // Undo and Redo may take a replacement back, or make it again.
    if step is :undo | :redo and promised == saved_album(tab) {
      promised = if offered == ["Bring back “{before.title}”"] { before } else { none }
    }

    expect offered != ["Bring back “{example.title}”"]
    if promised is some(last) { expect offered == ["Bring back “{last.title}”"] }
  }

  last = promised else return
  tab.reload()
  _ = begin_replacing(tab, :reopen_kept)
  if saved_album(tab) != example and tab.is_visible("Replace") { tab.click("Replace") }
  expect saved_album(tab) == last
}

import json
import test_tabs { BrowserTab, css, open_tab }
import ./pages { drawn, open_track, point_at_tie }
import ./rules/sketch { sketch }

with test_tabs

const sound_track = sketch(".".repeat(60))

test "a saved survey that can't be read gives way to the sample, with a warning" {
  tab = open_tab("/")
  expect tab.count(css(".alert")) == 0
  tab.store(each(test_tabs.TabStorageArea.unsent, :local), "survey", "\{")
  tab.reload()
  expect tab.count(css(".alert")) == 1 and tab.value("Number of ties") == "3250"
}

test "two tabs share the survey, and neither can undo the other's work" {
  first = open_track(sound_track)
  second = open_tab("/")
  second.resize(1280, 900)
  pages.paint(first, "Failed", 1, 1)
  point_at_tie(first, 20)
  first.pointer_down()
  pages.paint(second, "Failed", 9, 9)
  first.pointer_up()
  expect drawn(first, "failed") == [1, 9] and drawn(second, "failed") == [1, 9]
  expect first.is_disabled("Undo")
}

// A test can't kill its browser, so this looks in the one area that's copied to disk at each save.
test "the survey is saved where it outlasts a crash" {
  tab = open_track(sound_track)
  tab.press("f")
  expect json.try_decode<Survey>(tab.stored(:unsent, "survey") else "")?.ties
    == sketch("F" + ".".repeat(59))
}

test "a survey that an earlier version saved is carried on with" {
  tab = test_tabs.open_blank_tab()
  tab.store(:local, "survey", json.encode(Survey { name: "Mill lead", ties: sketch("..F.") }))
  tab.visit("/")
  tab.press("f")
  tab.reload()
  expect drawn(tab, "failed") == [1, 3] and tab.value("Survey name") == "Mill lead"
}

test "painting goes on when the browser can't save it" {
  tab = open_track(sound_track)
  tab.set_storage_full(true)
  pages.paint(tab, "Failed", 1, 1)
  pages.paint(tab, "Failed", 9, 9)
  expect drawn(tab, "failed") == [1, 9]
}

test "the browser asks before unsaved painting is left" {
  tab = open_track(sound_track)
  tab.set_storage_full(true)
  pages.paint(tab, "Failed", 1, 9)
  tab.reload()
  expect tab.browser_messages() == ["Leave site?"]
}

type Edit = key | stroke | limit | length | undo | redo

fn make(tab: BrowserTab, made: Edit) {
  match made {
    :key => tab.press("w")
    :stroke => pages.paint(tab, "Curve", 2, 4)
    :limit => pages.set_field(tab, "Ties in a stretch", "9")
    :length => pages.set_field(tab, "Number of ties", "12")
    :undo => tab.click("Undo")
    :redo => tab.click("Redo")
  }
}

// It has a step to undo, and one to redo.
fn open_edited_track() -> BrowserTab {
  tab = open_track(sketch("........"))
  for key in ["f", "f", "ctrl+z"] { tab.press(key) }
  tab
}

test "after any edit, there's a warning and a question just while it's unsaved" {
  set_time_limit(120s)
  tab = open_edited_track()
  tab.set_storage_full(true)
  make(tab, each(Edit.all))
  is_saved_later = each(false, true)
  if is_saved_later {
    tab.set_storage_full(false)
    pages.paint(tab, "Worn", 8, 8)
  }

  expect tab.is_visible(css(".alert.danger")) == not is_saved_later
  tab.reload()
  expect tab.browser_messages().is_empty() == is_saved_later
}

// As a tab that's asleep would, this one doesn't hear of the save.
fn save_elsewhere(tab: BrowserTab) {
  other = Survey { name: "", ties: sketch(".....FFF") }
  tab.store(:unsent, "survey", json.encode(other), is_heard: false)
}

test "a tab that missed another's save paints on top of it" {
  tab = open_track(sketch("........"))
  save_elsewhere(tab)
  tab.press("f")
  tab.reload()
  expect drawn(tab, "failed") == [1, 6, 7, 8]
}

test "no edit erases a save that its tab missed, and nor does undoing it" {
  set_time_limit(120s)
  tab = open_edited_track()
  save_elsewhere(tab)
  make(tab, each(Edit.all))
  for _ in 0..3 { tab.press_in(css("#strip"), "ctrl+z") }
  tab.reload()
  expect drawn(tab, "failed") == [6, 7, 8]
}

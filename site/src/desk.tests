import json
import test_tabs { BrowserTab, css, open_tab }
import ./pages { drawn, open_sound_track, open_track, point_at_tie, saved_survey }
import ./rules/sketch { sketch }

with test_tabs

const sound_track = sketch(".".repeat(60))

test "a stroke paints every tie that it spans, across rows and backward, and is saved" {
  tab = open_track(sound_track)
  pages.paint(tab, "Failed", 49, 52)
  pages.paint(tab, "Worn", 7, 5)
  pages.paint(tab, "Sound", 6, 6)
  tab.reload()
  expect drawn(tab, "failed") == [49, 50, 51, 52]
  expect drawn(tab, "worn") == [5, 7]
}

test "curves, locks and joints go on and come off, and leave the condition alone" {
  tab = open_track(sketch("..w......."))
  pages.paint(tab, "Curve", 2, 8)
  pages.paint(tab, "Curve", 7, 10)
  pages.paint(tab, "Locked", 1, 4)
  pages.paint(tab, "Locked", 2, 1)
  pages.paint(tab, "Joint", 1, 3)
  pages.paint(tab, "Joint", 9, 9)
  pages.paint(tab, "Joint", 9, 9)
  expect pages.ties_under(tab, ".band.curve") == (2, 6)
  expect drawn(tab, "locked") == [3, 4]
  expect drawn(tab, "joint") == [3] and drawn(tab, "worn") == [3]
}

test "a stroke is one step to undo, and one that changes nothing is none" {
  tab = open_track(sound_track)
  pages.paint(tab, "Sound", 1, 9)
  pages.paint(tab, "Failed", 70, 70)
  expect tab.is_disabled("Undo")
  pages.paint(tab, "Failed", 58, 70)
  tab.click("Undo")
  expect drawn(tab, "failed") == [] and tab.is_disabled("Undo")
  tab.click("Redo")
  expect drawn(tab, "failed") == [58, 59, 60] and tab.is_disabled("Redo")
}

test "the plan follows a stroke while it's being drawn" {
  tab = open_track(sound_track)
  point_at_tie(tab, 11)
  tab.pointer_down()
  point_at_tie(tab, 20)
  point_at_tie(tab, 15)
  expect drawn(tab, "failed") == [11, 12, 13, 14, 15] and drawn(tab, "picked") == [13]
}

test "two tabs share the survey, and neither can undo the other's work" {
  first = open_track(sound_track)
  second = open_tab("/")
  second.resize(1280, 900)
  pages.paint(first, "Failed", 1, 1)
  point_at_tie(first, 20)
  first.pointer_down()
  pages.paint(second, "Failed", 9, 9)
  first.pointer_up()
  expect drawn(first, "failed") == [1, 9] and drawn(second, "failed") == [1, 9]
  expect first.is_disabled("Undo")
}

// A test can't kill its browser, so this looks in the one area that's copied to disk at each save.
test "the survey is saved where it outlasts a crash" {
  tab = open_track(sound_track)
  tab.press("f")
  expect json.try_decode<Survey>(tab.stored(:unsent, "survey") else "")?.ties
    == sketch("F" + ".".repeat(59))
}

test "a survey that an earlier version saved is carried on with" {
  tab = test_tabs.open_blank_tab()
  tab.store(:local, "survey", json.encode(Survey { name: "Mill lead", ties: sketch("..F.") }))
  tab.visit("/")
  tab.press("f")
  tab.reload()
  expect drawn(tab, "failed") == [1, 3] and tab.value("Survey name") == "Mill lead"
}

test "painting goes on when the browser can't save it" {
  tab = open_track(sound_track)
  tab.set_storage_full(true)
  pages.paint(tab, "Failed", 1, 1)
  pages.paint(tab, "Failed", 9, 9)
  expect drawn(tab, "failed") == [1, 9]
}

test "the browser asks before unsaved painting is left" {
  tab = open_track(sound_track)
  tab.set_storage_full(true)
  pages.paint(tab, "Failed", 1, 9)
  tab.reload()
  expect tab.browser_messages() == ["Leave site?"]
}

type Edit = key | stroke | limit | length | undo | redo

fn make(tab: BrowserTab, made: Edit) {
  match made {
    :key => tab.press("w")
    :stroke => pages.paint(tab, "Curve", 2, 4)
    :limit => pages.enter(tab, "Ties in a stretch", "9")
    :length => pages.enter(tab, "Number of ties", "12")
    :undo => tab.click("Undo")
    :redo => tab.click("Redo")
  }
}

// It has a step to undo, and one to redo.
fn open_edited_track() -> BrowserTab {
  tab = open_track(sketch("........"))
  for key in ["f", "f", "ctrl+z"] { tab.press(key) }
  tab
}

test "after any edit, there's a warning and a question just while it's unsaved" {
  set_time_limit(120s)
  tab = open_edited_track()
  tab.set_storage_full(true)
  make(tab, each(Edit.all))
  is_saved_later = each(false, true)
  if is_saved_later {
    tab.set_storage_full(false)
    pages.paint(tab, "Worn", 8, 8)
  }

  expect tab.is_visible(css(".alert.danger")) == not is_saved_later
  tab.reload()
  expect tab.browser_messages().is_empty() == is_saved_later
}

// As a tab that's asleep would, this one doesn't hear of the save.
fn save_elsewhere(tab: BrowserTab) {
  other = Survey { name: "", ties: sketch(".....FFF") }
  tab.store(:unsent, "survey", json.encode(other), is_heard: false)
}

test "a tab that missed another's save paints on top of it" {
  tab = open_track(sketch("........"))
  save_elsewhere(tab)
  tab.press("f")
  tab.reload()
  expect drawn(tab, "failed") == [1, 6, 7, 8]
}

test "no edit erases a save that its tab missed, and nor does undoing it" {
  set_time_limit(120s)
  tab = open_edited_track()
  save_elsewhere(tab)
  make(tab, each(Edit.all))
  for _ in 0..3 { tab.press_in(css("#strip"), "ctrl+z") }
  tab.reload()
  expect drawn(tab, "failed") == [6, 7, 8]
}

test "Undo goes back 200 steps, and no further" {
  set_time_limit(120s)
  tab = open_sound_track(300, is_entered: false)
  for _ in 0..205 { tab.press("f") }
  for _ in 0..210 { tab.press("ctrl+z") }
  expect saved_survey(tab).ties == sketch("FFFFF".pad_end(300, '.'))
  expect tab.is_visible("Ties 6–300 aren't entered yet, and are counted as sound.")
  expect tab.is_disabled("Undo")
}

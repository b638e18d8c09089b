import test_tabs
import ./pages { drawn, open_sound_track, open_track, point_at_tie, saved_survey }
import ./rules/sketch { sketch }

with test_tabs

const sound_track = sketch(".".repeat(60))

test "a stroke paints every tie that it spans, across rows and backward, and is saved" {
  tab = open_track(sound_track)
  pages.paint(tab, "Failed", 49, 52)
  pages.paint(tab, "Worn", 7, 5)
  pages.paint(tab, "Sound", 6, 6)
  tab.reload()
  expect drawn(tab, "failed") == [49, 50, 51, 52]
  expect drawn(tab, "worn") == [5, 7]
}

test "curves, locks and joints go on and come off, and leave the condition alone" {
  tab = open_track(sketch("..w......."))
  pages.paint(tab, "Curve", 2, 8)
  pages.paint(tab, "Curve", 7, 10)
  pages.paint(tab, "Locked", 1, 4)
  pages.paint(tab, "Locked", 2, 1)
  pages.paint(tab, "Joint", 1, 3)
  pages.paint(tab, "Joint", 9, 9)
  pages.paint(tab, "Joint", 9, 9)
  expect pages.ties_under(tab, ".band.curve") == (2, 6)
  expect drawn(tab, "locked") == [3, 4]
  expect drawn(tab, "joint") == [3] and drawn(tab, "worn") == [3]
}

test "a stroke is one step to undo, and one that changes nothing is none" {
  tab = open_track(sound_track)
  pages.paint(tab, "Sound", 1, 9)
  pages.paint(tab, "Failed", 70, 70)
  expect tab.is_disabled("Undo")
  pages.paint(tab, "Failed", 58, 70)
  tab.click("Undo")
  expect drawn(tab, "failed") == [] and tab.is_disabled("Undo")
  tab.click("Redo")
  expect drawn(tab, "failed") == [58, 59, 60] and tab.is_disabled("Redo")
}

test "the plan follows a stroke while it's being drawn" {
  tab = open_track(sound_track)
  point_at_tie(tab, 11)
  tab.pointer_down()
  point_at_tie(tab, 20)
  point_at_tie(tab, 15)
  expect drawn(tab, "failed") == [11, 12, 13, 14, 15] and drawn(tab, "picked") == [13]
}

test "Undo goes back 200 steps, and no further" {
  set_time_limit(120s)
  tab = open_sound_track(300, is_entered: false)
  for _ in 0..205 { tab.press("f") }
  for _ in 0..210 { tab.press("ctrl+z") }
  expect saved_survey(tab).ties == sketch("FFFFF".pad_end(300, '.'))
  expect tab.is_visible("Ties 6–300 aren't entered yet, and are counted as sound.")
  expect tab.is_disabled("Undo")
}

import test_tabs { css }
import ../pages { drawn, open_track, ties_under }
import ../rules/sketch { sketch }

with test_tabs

test "each tie is drawn with its condition and its marks" {
  tab = open_track(
    sketch(
      "...FFFFF...www......",
      curves: "               cccc",
      joints: "            j",
      locks: "            LL",
    )
  )
  expect drawn(tab, "failed") == [4, 5, 6, 7, 8]
  expect drawn(tab, "worn") == [12, 13, 14]
  expect drawn(tab, "joint") == [13]
  expect drawn(tab, "locked") == [13, 14]
  expect drawn(tab, "picked") == [6, 12]
  expect ties_under(tab, ".band.curve") == (16, 19)
  expect ties_under(tab, ".band.of-row") == (4, 8)
  expect ties_under(tab, ".band.of-joint") == (12, 14)

  // The bundle's tag is centered on tie 6.
  (first, last) = ties_under(tab, ".track-row .drop")
  expect first + last == 12
}

test "a breach that spans two rows is drawn in both" {
  tab = open_track(sketch(".".repeat(47) + "wFFFFw......."))
  expect ties_under(tab, ".of-row.goes-on") == (49, 50)
  expect ties_under(tab, ".of-row.began-earlier") == (51, 52)
  expect ties_under(tab, ".of-stretch.goes-on") == (47, 50)
  expect ties_under(tab, ".of-stretch.began-earlier") == (51, 54)
}

test "after the work, the new ties show, and only what can't be met is highlighted" {
  tab = open_track(sketch("...FFFFF....FFF...", locks: "            LLL"))
  expect tab.count(css(".of-row")) == 2 and ties_under(tab, ".stuck") == (13, 15)
  tab.click("After the work")
  expect drawn(tab, "new") == [6] and drawn(tab, "picked") == []
  expect ties_under(tab, ".band.breach") == (13, 15)

  // Painting goes back to the track as it was found.
  pages.paint(tab, "Worn", 1, 1)
  expect drawn(tab, "new") == [] and drawn(tab, "picked") == [6]
}

test "the caption describes the tie that was last touched" {
  tab = open_track(sketch("...FFFFF.......", curves: "              c", joints: "              j"))
  pages.paint(tab, "Failed", 6, 6)
  expect tab.is_visible("Tie 6 at 10 ft: failed. Replace it (failed in a row, weak stretch).")
  pages.paint(tab, "Locked", 15, 15)
  expect tab.is_visible("Tie 15 at 28 ft: sound, on a curve, at a joint, locked.")
}

test "ties and bundles are numbered from 1, as they are on the lists" {
  tab = open_track(sketch("...FFF" + ".".repeat(50) + "FFF..."))
  pages.enter(tab, "Ties in a bundle", "1")
  expect tab.texts(css(".tie-number")) == ["1", "11", "21", "31", "41", "51", "61"]
  expect tab.texts(css(".track-row .drop")) == ["1", "2"]
  expect tab.texts(css("main .pin")) == ["1", "2"]
}

test "painting doesn't scroll a phone's page from under the finger" {
  tab = open_track(sketch(".".repeat(900)), row_length: 20)
  tab.resize(390, 640)
  before = tab.bounding_box(css("#strip")).y
  tab.finger_down(css("html"), 60.0, before + 55.0)
  tab.finger_move(css("html"), 160.0, before + 55.0)
  tab.finger_up()
  expect tab.is_enabled("Undo") and tab.bounding_box(css("#strip")).y == before
}

test "ties that aren't entered are drawn and described that way, with their marks" {
  tab = open_track(sketch("..F..."))
  pages.enter(tab, "Number of ties", "10")
  for brush in ["Curve", "Joint", "Locked"] { pages.paint(tab, brush, 7, 7) }
  expect drawn(tab, "not-entered") == [7, 8, 9, 10] and ties_under(tab, ".band.curve") == (7, 7)
  expect drawn(tab, "joint") == [7] and drawn(tab, "locked") == [7]
  expect tab.is_visible("Tie 7 at 12 ft: not entered, on a curve, at a joint, locked.")
  expect tab.is_visible("Tie not entered")

  pages.paint(tab, "Sound", 8, 8)
  expect tab.is_visible("Tie 8 at 14 ft: sound.")
  tab.click("After the work")
  expect drawn(tab, "not-entered") == [9, 10]
}

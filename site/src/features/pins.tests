// Pinning ties to the list.
import test_tabs { BrowserTab, css }
import ../pages {
  choose_brush, drawn, figures, open_track, paint, point_at_tie, printed_bundles, set_field,
  spreadsheet_rows, ties_under,
}
import ../rules/sketch { sketch }

with test_tabs

const refusal = "Only a worn or failed tie that isn't locked can be pinned."

fn refusals(tab: BrowserTab) -> Int { tab.count(css(".toast"), showing: refusal) }

test "a pin takes another tie off the list, until it's undone" {
  tab = open_track(sketch("...FFF...."))
  expect drawn(tab, "picked") == [6]
  paint(tab, "Pin", 4, 4)
  expect drawn(tab, "picked") == [4] and drawn(tab, "pinned") == [4]
  expect figures(tab) == "1 1 1 0" and tab.is_visible("Pinned tie")
  tab.click("After the work")
  expect drawn(tab, "new") == [4] and drawn(tab, "pinned") == []
  tab.click("As found")
  tab.click("Undo")
  expect drawn(tab, "picked") == [6] and drawn(tab, "pinned") == []
}

test "a stroke pins the ties that it can, and a tie that's made sound or locked loses its pin" {
  set_time_limit(120s)
  tab = open_track(sketch(".wF.FF.F..", locks: "     L"))
  paint(tab, "Pin", 1, 10)
  expect drawn(tab, "pinned") == [2, 3, 5, 8]
  paint(tab, "Failed", 2, 2)
  paint(tab, "Sound", 3, 3)
  paint(tab, "Locked", 5, 5)
  expect drawn(tab, "pinned") == [2, 8]
  tab.click("Undo")
  expect drawn(tab, "pinned") == [2, 5, 8] and drawn(tab, "locked") == [6]
  paint(tab, "Pin", 8, 1)
  expect drawn(tab, "pinned") == [] and refusals(tab) == 0

  before = tab.stored(:unsent, "survey")
  paint(tab, "Pin", 1, 1)
  expect refusals(tab) == 1 and tab.stored(:unsent, "survey") == before

  // It wasn't a step, so Undo takes back the stroke before it.
  tab.click("Undo")
  expect drawn(tab, "pinned") == [2, 5, 8]
}

test "a curve, a joint, wear and unlocking all keep a pin" {
  tab = open_track(sketch(".FF.", locks: " L", pins: "  p"))
  for brush in ["Curve", "Joint", "Worn", "Locked"] { paint(tab, brush, 2, 3) }
  expect drawn(tab, "pinned") == [3] and drawn(tab, "locked") == []
}

test "a stroke that finds every tie that it could pin already pinned says so too" {
  tab = open_track(sketch(".F..", pins: " p"))
  paint(tab, "Pin", 1, 4)
  expect drawn(tab, "pinned") == [2] and refusals(tab) == 1 and tab.is_disabled("Undo")
}

test "P pins or unpins and steps on, even from a tie that it can't pin" {
  tab = open_track(sketch("wF.FF.", locks: "   L", pins: " p"))
  for key in ["p", "shift+p"] { tab.press(key) }
  expect drawn(tab, "pinned") == [1] and refusals(tab) == 0
  for _ in 0..3 { tab.press("p") }
  expect drawn(tab, "pinned") == [1, 5] and ties_under(tab, ".cursor") == (6, 6)
  expect refusals(tab) == 1
  tab.press("ctrl+z")
  expect drawn(tab, "pinned") == [1] and ties_under(tab, ".cursor") == (5, 5)
}

test "pinning enters no ties" {
  tab = open_track(sketch("..F."))
  set_field(tab, "Number of ties", "8")
  paint(tab, "Pin", 1, 8)
  expect drawn(tab, "pinned") == [3] and drawn(tab, "not-entered") == [5, 6, 7, 8]
}

test "a pinned mark says so in the caption, the figures, the lists and the printout" {
  set_time_limit(120s)
  tab = open_track(sketch("...FFF...."))
  paint(tab, "Pin", 4, 4)
  expect tab.is_visible("Tie 4 at 6 ft: failed, pinned. Replace it (failed in a row).")
  expect tab.texts(css("main .listed .detail")) == ["1 failed, 0 worn, 1 pinned"]
  expect printed_bundles(tab)[2..] == ["4 failed, 6 ft, pinned"]
  expect spreadsheet_rows(tab) == [
    `Drop,4,,6,,,,1,"1 to use, 15 spare"`,
    "Replace,4,,6,Failed,Straight,Failed in a row,1,Pinned",
  ]
  tab.click("Marking list")
  expect tab.texts(css("td")).join("|") == "4|6|Failed|Straight|Failed in a row|1|Pinned"
}

test "a pinned tie that's in no breach is part of none" {
  tab = open_track(sketch("...FFFFF......w....."))
  paint(tab, "Pin", 15, 15)
  expect tab.is_visible("Tie 15 at 28 ft: worn, pinned. Replace it.")
  expect spreadsheet_rows(tab) == [
    `Drop,6,,10,,,,1,"2 to use, 14 spare"`,
    `Replace,6,,10,Failed,Straight,"Failed in a row, Weak stretch",1,`,
    "Replace,15,,28,Worn,Straight,,1,Pinned",
  ]
}

test "the track stays under the pointer while a stroke makes the first pin" {
  set_time_limit(120s)
  row_length = each(20, 40, 50)
  tab = open_track(sketch("FFF.".repeat(100)), row_length: row_length)
  choose_brush(tab, "Pin")
  point_at_tie(tab, 1, row_length: row_length)
  before = tab.bounding_box(css(".rows"))
  tab.pointer_down()
  expect tab.count(css(".tie.pinned")) == 1 and tab.bounding_box(css(".rows")) == before
}

import test_tabs
import ../pages { open_track }
import ../rules/sketch { sketch }

with test_tabs

test "the caption describes the tie that was last touched" {
  tab = open_track(sketch("...FFFFF.......", curves: "              c", joints: "              j"))
  pages.paint(tab, "Failed", 6, 6)
  expect tab.is_visible("Tie 6 at 10 ft: failed. Replace it (failed in a row, weak stretch).")
  pages.paint(tab, "Locked", 15, 15)
  expect tab.is_visible("Tie 15 at 28 ft: sound, on a curve, at a joint, locked.")
}

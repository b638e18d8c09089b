import test_tabs { css }
import ../pages { drawn, open_track, ties_under }
import ../rules/sketch { sketch }

with test_tabs

test "each tie is drawn with its condition and its marks" {
  tab = open_track(
    sketch(
      "...FFFFF...www......",
      curves: "               cccc",
      joints: "            j",
      locks: "            LL",
    )
  )
  expect drawn(tab, "failed") == [4, 5, 6, 7, 8]
  expect drawn(tab, "worn") == [12, 13, 14]
  expect drawn(tab, "joint") == [13]
  expect drawn(tab, "locked") == [13, 14]
  expect drawn(tab, "picked") == [6, 12]
  expect ties_under(tab, ".band.curve") == (16, 19)
  expect ties_under(tab, ".band.of-row") == (4, 8)
  expect ties_under(tab, ".band.of-joint") == (12, 14)

  // The bundle's tag is centered on tie 6.
  (first, last) = ties_under(tab, ".track-row .drop")
  expect first + last == 12
}

test "a breach that spans two rows is drawn in both" {
  tab = open_track(sketch(".".repeat(47) + "wFFFFw......."))
  expect ties_under(tab, ".of-row.goes-on") == (49, 50)
  expect ties_under(tab, ".of-row.began-earlier") == (51, 52)
  expect ties_under(tab, ".of-stretch.goes-on") == (47, 50)
  expect ties_under(tab, ".of-stretch.began-earlier") == (51, 54)
}

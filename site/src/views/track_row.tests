import test_tabs { BrowserTab, css }
import ../pages { drawn, open_track, ties_under }
import ../rules/sketch { sketch }

with test_tabs

test "each kind of mark that spans two rows is drawn in both, at every length of row" {
  set_time_limit(120s)
  row_length = each(20, 40, 50, 80)
  lead = " ".repeat(row_length - 5)
  ties = sketch(
    lead + "..wFFFFw.....",
    curves: lead + "   cccc",
    joints: lead + "     j",
    locks: lead + "    LL",
  )
  tab = open_track(ties, row_length: row_length)

  // Each mark has so many ties at the end of the first row, and so many at the start of the next.
  for (class, before, after) in [
    ("of-row", 2, 2), ("of-stretch", 5, 5), ("of-joint", 1, 2), ("curve", 2, 2),
  ] {
    expect tab.count(css(".band.{class}")) == 2
    expect ties_under(tab, ".{class}.goes-on", row_length: row_length)
      == (row_length - before + 1, row_length)
    expect ties_under(tab, ".{class}.began-earlier", row_length: row_length)
      == (row_length + 1, row_length + after)
  }

  // The ties themselves are where the marks take them to be.
  for number in [1, row_length, row_length + 1] {
    expect ties_under(tab, ".tie[data-tie='{number}']", row_length: row_length) == (number, number)
  }
}

test "a limit that can't be met is shown in both of its rows, at every length of row" {
  set_time_limit(120s)
  row_length = each(20, 40, 50, 80)
  lead = " ".repeat(row_length - 1)
  tab = open_track(sketch(lead + "FFFF....", locks: lead + "LLL"), row_length: row_length)
  tab.click("After the work")
  for class in ["stuck", "of-row"] {
    expect ties_under(tab, ".{class}.goes-on", row_length: row_length) == (row_length, row_length)
    expect ties_under(tab, ".{class}.began-earlier", row_length: row_length)
      == (row_length + 1, row_length + 2)
  }

  // The bundle's flag is centered on the one new tie.
  (first, last) = ties_under(tab, ".track-row .drop", row_length: row_length)
  expect drawn(tab, "new") == [row_length + 3] and first + last == 2 * (row_length + 3)
}

fn is_curve_name_covered(tab: BrowserTab) -> Bool {
  labels = tab.bounding_boxes(css(".track-row :is(.drop, .tie-number)"))
  tab.bounding_boxes(css(".curve-name span")).any(name => labels.any(it => it.overlaps(name)))
}

test "the word Curve and bundle 2's flag can both be read, at the sample's tie 154" {
  set_time_limit(120s)
  tab = test_tabs.open_tab("/")
  for width in [360, 560, 1000, 1280, 1700] {
    tab.resize(width, 1800)
    row = ".track-row:has([data-tie='154'])"
    expect tab.is_visible(css("{row} .curve-name span")) and tab.texts(css("{row} .drop")) == ["2"]
    expect not is_curve_name_covered(tab)
  }
}

test "the word Curve keeps clear of a flag, wherever on the curve that is" {
  set_time_limit(120s)
  tab = open_track(sketch("w".repeat(20), curves: "c".repeat(20)), row_length: 20)
  pages.set_field(tab, "Straight: least sound in a stretch", "0")
  pages.set_field(tab, "Curve: least sound in a stretch", "0")
  tab.resize(360, 900)
  tab.focus(css("#strip"))
  for _ in 0..20 {
    tab.press("p")
    expect pages.figures(tab) == "0 1 1 0"
    expect tab.is_visible(css(".curve-name span")) and not is_curve_name_covered(tab)
    for key in ["ctrl+z", "right"] { tab.press(key) }
  }
}

test "each tie is drawn with its condition and its marks" {
  tab = open_track(
    sketch(
      "...FFFFF...www......",
      curves: "               cccc",
      joints: "            j",
      locks: "            LL",
    )
  )
  expect drawn(tab, "failed") == [4, 5, 6, 7, 8]
  expect drawn(tab, "worn") == [12, 13, 14]
  expect drawn(tab, "joint") == [13]
  expect drawn(tab, "locked") == [13, 14]
  expect drawn(tab, "picked") == [6, 12]
  expect ties_under(tab, ".band.curve") == (16, 19)
  expect ties_under(tab, ".band.of-row") == (4, 8)
  expect ties_under(tab, ".band.of-joint") == (12, 14)

  // The bundle's flag is centered on tie 6.
  (first, last) = ties_under(tab, ".track-row .drop")
  expect first + last == 12
}

test "a breach that spans two rows is drawn in both" {
  tab = open_track(sketch(".".repeat(47) + "wFFFFw......."))
  expect ties_under(tab, ".of-row.goes-on") == (49, 50)
  expect ties_under(tab, ".of-row.began-earlier") == (51, 52)
  expect ties_under(tab, ".of-stretch.goes-on") == (47, 50)
  expect ties_under(tab, ".of-stretch.began-earlier") == (51, 54)
}

test "after the work, the new ties show, and only what can't be met is highlighted" {
  tab = open_track(sketch("...FFFFF....FFF...", locks: "            LLL"))
  expect tab.count(css(".of-row")) == 2 and ties_under(tab, ".stuck") == (13, 15)
  tab.click("After the work")
  expect drawn(tab, "new") == [6] and drawn(tab, "picked") == []
  expect ties_under(tab, ".band.breach") == (13, 15)

  // Painting goes back to the track as it was found.
  pages.paint(tab, "Worn", 1, 1)
  expect drawn(tab, "new") == [] and drawn(tab, "picked") == [6]
}

test "ties and bundles are numbered from 1, as they are on the lists" {
  tab = open_track(sketch("...FFF" + ".".repeat(50) + "FFF..."))
  pages.set_field(tab, "Ties in a bundle", "1")
  expect tab.texts(css(".tie-number")) == ["1", "11", "21", "31", "41", "51", "61"]
  expect tab.texts(css(".track-row .drop")) == ["1", "2"]
  expect tab.texts(css("main .flag")) == ["1", "2"]
}

test "ties that aren't entered are drawn and described that way, with their marks" {
  tab = open_track(sketch("..F..."))
  pages.set_field(tab, "Number of ties", "10")
  for brush in ["Curve", "Joint", "Locked"] { pages.paint(tab, brush, 7, 7) }
  expect drawn(tab, "not-entered") == [7, 8, 9, 10] and ties_under(tab, ".band.curve") == (7, 7)
  expect drawn(tab, "joint") == [7] and drawn(tab, "locked") == [7]
  expect tab.is_visible("Tie 7 at 12 ft: not entered, on a curve, at a joint, locked.")
  expect tab.is_visible("Tie not entered")

  pages.paint(tab, "Sound", 8, 8)
  expect tab.is_visible("Tie 8 at 14 ft: sound.")
  tab.click("After the work")
  expect drawn(tab, "not-entered") == [9, 10]
}

import test_tabs { BrowserTab, css }
import ../pages { drawn, open_track, ties_in_row, ties_under, window_for }
import ../rules/sketch { sketch }

with test_tabs

test "the rows follow the window's width, and the plan stays the same" {
  tab = open_track(sketch(".".repeat(38) + "FFFF" + ".".repeat(36) + "FFFF...."))
  for (width, row_length) in [
    (559, 20), (560, 40), (1199, 40), (1200, 50), (1699, 50), (1700, 80),
  ] {
    tab.resize(width, 900)
    expect ties_in_row(tab) == row_length
    expect pages.figures(tab) == "2 2 1 0" and drawn(tab, "picked") == [41, 81]
  }
}

test "each kind of mark that spans two rows is drawn in both, at every length of row" {
  set_time_limit(120s)
  row_length = each(20, 40, 50, 80)
  lead = " ".repeat(row_length - 5)
  ties = sketch(
    lead + "..wFFFFw.....",
    curves: lead + "   cccc",
    joints: lead + "     j",
    locks: lead + "    LL",
  )
  tab = open_track(ties, row_length: row_length)

  // Each mark has so many ties at the end of the first row, and so many at the start of the next.
  for (class, before, after) in [
    ("of-row", 2, 2), ("of-stretch", 5, 5), ("of-joint", 1, 2), ("curve", 2, 2),
  ] {
    expect tab.count(css(".band.{class}")) == 2
    expect ties_under(tab, ".{class}.goes-on", row_length: row_length)
      == (row_length - before + 1, row_length)
    expect ties_under(tab, ".{class}.began-earlier", row_length: row_length)
      == (row_length + 1, row_length + after)
  }

  // The ties themselves are where the marks take them to be.
  for number in [1, row_length, row_length + 1] {
    expect ties_under(tab, ".tie[data-tie='{number}']", row_length: row_length) == (number, number)
  }
}

test "a limit that can't be met is shown in both of its rows, at every length of row" {
  set_time_limit(120s)
  row_length = each(20, 40, 50, 80)
  lead = " ".repeat(row_length - 1)
  tab = open_track(sketch(lead + "FFFF....", locks: lead + "LLL"), row_length: row_length)
  tab.click("After the work")
  for class in ["stuck", "of-row"] {
    expect ties_under(tab, ".{class}.goes-on", row_length: row_length) == (row_length, row_length)
    expect ties_under(tab, ".{class}.began-earlier", row_length: row_length)
      == (row_length + 1, row_length + 2)
  }

  // The bundle's tag is centered on the one new tie.
  (first, last) = ties_under(tab, ".track-row .drop", row_length: row_length)
  expect drawn(tab, "new") == [row_length + 3] and first + last == 2 * (row_length + 3)
}

test "a stroke paints across rows in both directions, at every length of row" {
  set_time_limit(120s)
  row_length = each(20, 40, 50, 80)
  tab = open_track(sketch(".".repeat(2 * row_length + 1)), row_length: row_length)
  pages.paint(tab, "Failed", row_length - 1, row_length + 1, row_length: row_length)
  pages.paint(tab, "Worn", 2 * row_length + 1, 2 * row_length, row_length: row_length)
  expect drawn(tab, "failed") == [row_length - 1, row_length, row_length + 1]
  expect drawn(tab, "worn") == [2 * row_length, 2 * row_length + 1]
  expect pages.figures(tab) == "1 1 1 0"
}

test "the keys move by a row, and paint on into the next, at every length of row" {
  set_time_limit(120s)
  row_length = each(20, 40, 50, 80)
  tab = open_track(sketch(".".repeat(row_length + 5)), row_length: row_length)
  for key in ["down", "left", "f", "f", "up"] { tab.press(key) }
  expect drawn(tab, "failed") == [row_length, row_length + 1]
  expect ties_under(tab, ".cursor", row_length: row_length) == (2, 2)
}

test "painting follows the rows once the window has been resized" {
  tab = open_track(sketch(".".repeat(30)))
  tab.resize(window_for(20), 900)
  pages.paint(tab, "Failed", 20, 21, row_length: 20)
  expect drawn(tab, "failed") == [20, 21]
}

fn is_curve_name_covered(tab: BrowserTab) -> Bool {
  labels = tab.bounding_boxes(css(".track-row :is(.drop, .tie-number)"))
  tab.bounding_boxes(css(".curve-name span")).any(name => labels.any(it => it.overlaps(name)))
}

test "the word Curve and bundle 2's flag can both be read, at the sample's tie 154" {
  set_time_limit(120s)
  tab = test_tabs.open_tab("/")
  for width in [360, 560, 1000, 1280, 1700] {
    tab.resize(width, 1800)
    row = ".track-row:has([data-tie='154'])"
    expect tab.is_visible(css("{row} .curve-name span")) and tab.texts(css("{row} .drop")) == ["2"]
    expect not is_curve_name_covered(tab)
  }
}

test "the word Curve keeps clear of a flag, wherever on the curve that is" {
  set_time_limit(120s)
  tab = open_track(sketch("w".repeat(20), curves: "c".repeat(20)), row_length: 20)
  pages.enter(tab, "Straight: least sound in a stretch", "0")
  pages.enter(tab, "Curve: least sound in a stretch", "0")
  tab.resize(360, 900)
  tab.focus(css("#strip"))
  for _ in 0..20 {
    tab.press("p")
    expect pages.figures(tab) == "0 1 1 0"
    expect tab.is_visible(css(".curve-name span")) and not is_curve_name_covered(tab)
    for key in ["ctrl+z", "right"] { tab.press(key) }
  }
}

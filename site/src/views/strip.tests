import test_tabs { css }
import ../pages { click_tie, drawn, open_track, ties_in_row, ties_under, window_for }
import ../rules/sketch { sketch }

with test_tabs

test "painting doesn't scroll a phone's page from under the finger" {
  tab = open_track(sketch(".".repeat(900)), row_length: 20)
  tab.resize(390, 640)
  before = tab.bounding_box(css("#strip")).y
  tab.finger_down(css("html"), 60.0, before + 55.0)
  tab.finger_move(css("html"), 160.0, before + 55.0)
  tab.finger_up()
  expect tab.is_enabled("Undo") and tab.bounding_box(css("#strip")).y == before
}

test "the rows follow the window's width, and the plan stays the same" {
  tab = open_track(sketch(".".repeat(38) + "FFFF" + ".".repeat(36) + "FFFF...."))
  for (width, row_length) in [
    (559, 20), (560, 40), (1199, 40), (1200, 50), (1699, 50), (1700, 80),
  ] {
    tab.resize(width, 900)
    expect ties_in_row(tab) == row_length
    expect pages.figures(tab) == "2 2 1 0" and drawn(tab, "picked") == [41, 81]
  }
}

test "a stroke paints across rows in both directions, at every length of row" {
  set_time_limit(120s)
  row_length = each(20, 40, 50, 80)
  tab = open_track(sketch(".".repeat(2 * row_length + 1)), row_length: row_length)
  pages.paint(tab, "Failed", row_length - 1, row_length + 1, row_length: row_length)
  pages.paint(tab, "Worn", 2 * row_length + 1, 2 * row_length, row_length: row_length)
  expect drawn(tab, "failed") == [row_length - 1, row_length, row_length + 1]
  expect drawn(tab, "worn") == [2 * row_length, 2 * row_length + 1]
  expect pages.figures(tab) == "1 1 1 0"
}

test "painting follows the rows once the window has been resized" {
  tab = open_track(sketch(".".repeat(30)))
  tab.resize(window_for(20), 900)
  pages.paint(tab, "Failed", 20, 21, row_length: 20)
  expect drawn(tab, "failed") == [20, 21]
}

test "Inspect moves the cursor and paints nothing" {
  tab = open_track(sketch(".".repeat(60)))
  tab.click("Inspect")
  click_tie(tab, 30)
  expect ties_under(tab, ".cursor") == (30, 30) and tab.is_disabled("Undo")
}

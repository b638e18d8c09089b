import test_tabs { css }
import ./pages { drawn, open_track, place_of, window_place_of }
import ./rules/sketch { sketch }

with test_tabs

test "a finger that scrolls paints nothing, and one that slides along the track paints" {
  tab = open_track(sketch(".".repeat(1000)))
  ((x, y), (later_x, _)) = (place_of(tab, 105), place_of(tab, 108))
  tab.finger_down(css(".rows"), x, y)
  tab.finger_move(css(".rows"), later_x, y)
  tab.finger_up()
  tab.finger_down(css(".rows"), x, y + 108.0)
  tab.finger_move(css(".rows"), x, y + 20.0)
  tab.finger_up()
  expect tab.count(css(".tie.failed")) == 4
}

test "a click paints one tie, even if it trembles or the track moves under it" {
  tab = open_track(sketch(".".repeat(1000)))
  (x, y) = window_place_of(tab, 120)
  tab.point_at(css("html"), x, y)
  tab.pointer_down()
  tab.resize(1600, 900)
  tab.point_at(css("html"), x + 2.0, y)
  tab.pointer_up()
  expect drawn(tab, "failed") == [120]
}

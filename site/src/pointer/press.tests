import json
import test_tabs { css }
import ../pages { drawn, open_track, place_of, row_height, saved_survey, window_place_of }
import ../rules/sketch { sketch }
import ../rules/survey { Survey }

with test_tabs

test "a finger that scrolls paints nothing, and one that slides along the track paints" {
  tab = open_track(sketch(".".repeat(1000)))
  ((x, y), (later_x, _)) = (place_of(tab, 105), place_of(tab, 108))
  tab.finger_down(css(".rows"), x, y)
  tab.finger_move(css(".rows"), later_x, y)
  tab.finger_up()
  tab.finger_down(css(".rows"), x, y + row_height)
  tab.finger_move(css(".rows"), x, y + 20.0)
  tab.finger_up()
  expect tab.count(css(".tie.failed")) == 4
}

test "a click paints one tie, even if it trembles or the track moves under it" {
  tab = open_track(sketch(".".repeat(1000)))
  (x, y) = window_place_of(tab, 120)
  tab.point_at(css("html"), x, y)
  tab.pointer_down()
  tab.resize(1600, 900)
  tab.point_at(css("html"), x + 2.0, y)
  tab.pointer_up()
  expect drawn(tab, "failed") == [120]
}

test "a second finger doesn't disturb a slide that has begun to paint" {
  tab = test_tabs.open_blank_tab()
  tab.add_touch_screen()
  tab.resize(820, 1180)
  tab.store(:local, "survey", json.encode(Survey { name: "", ties: sketch(".".repeat(300)) }))
  tab.visit("/")
  [first, along, last, other] = [5, 7, 9, 100].map(tie => place_of(tab, tie, row_length: 40))
    else panic("there are four places")
  tab.finger_down(css(".rows"), first.0, first.1)
  tab.finger_move(css(".rows"), along.0, along.1)
  tab.finger_down(css(".rows"), other.0, other.1, finger: 2)
  tab.finger_move(css(".rows"), last.0, last.1)
  for finger in each([1, 2], [2, 1]) { tab.finger_up(finger: finger) }
  expect saved_survey(tab).ties == sketch("....FFFFF".pad_end(300, '.'))
}

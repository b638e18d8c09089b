// A click straight after typing, when what was typed counts and moves the page.
import test_tabs { BrowserTab, css }
import ./pages { drawn, open_survey, open_track, place_of, saved_survey }
import ./rules/sketch { sketch }
import ./rules/survey { Survey }

with test_tabs

// Presses and lets go at one place in the window, whatever has come there meanwhile.
fn click_at(tab: BrowserTab, x: F64, y: F64) {
  tab.point_at(css("html"), x, y)
  tab.pointer_down()
  tab.pointer_up()
}

fn window_place_of(tab: BrowserTab, tie: Int) -> (F64, F64) {
  (rows, (x, y)) = (tab.bounding_box(css(".rows")), place_of(tab, tie))
  (rows.x + x, rows.y + y)
}

test "a click after a longer number of ties paints the tie that was pressed" {
  tab = open_track(sketch(".".repeat(300)))
  tab.type("Number of ties", "400")
  (x, y) = window_place_of(tab, 120)
  click_at(tab, x, y - 12.0)
  expect saved_survey(tab).ties.size == 400 and drawn(tab, "failed") == [120]
  expect tab.is_visible("Ties 301–400 aren't entered yet, and are counted as sound.")
}

test "a click after a shorter number of ties paints the tie that was pressed" {
  tab = open_survey(Survey { name: "", ties: sketch(".".repeat(400)), ties_to_enter: 100 })
  tab.type("Number of ties", "300")
  (x, y) = window_place_of(tab, 120)
  click_at(tab, x, y + 18.0)
  expect saved_survey(tab).ties.size == 300 and drawn(tab, "failed") == [120]
}

// A click straight after typing, when what was typed counts and moves the page.
import test_tabs { BrowserTab, css }
import ./pages {
  click_at, drawn, middle_of, open_survey, open_track, saved_survey, window_place_of,
}
import ./rules/sketch { sketch }
import ./rules/survey { Survey }

with test_tabs

test "a click after a longer number of ties paints the tie that was pressed" {
  tab = open_track(sketch(".".repeat(300)))
  tab.type("Number of ties", "400")
  (x, y) = window_place_of(tab, 120)
  click_at(tab, x, y - 12.0)
  expect saved_survey(tab).ties.size == 400 and drawn(tab, "failed") == [120]
  expect tab.is_visible("Ties 301–400 aren't entered yet, and are counted as sound.")
}

test "a click after a shorter number of ties paints the tie that was pressed" {
  tab = open_survey(Survey { name: "", ties: sketch(".".repeat(400)), ties_to_enter: 100 })
  tab.type("Number of ties", "300")
  (x, y) = window_place_of(tab, 120)
  click_at(tab, x, y + 18.0)
  expect saved_survey(tab).ties.size == 300 and drawn(tab, "failed") == [120]
}

// What's typed in a field, the tab that's shown, and what's then pressed. Each entry moves its
// target or puts another in its place, by way of the notice, a caution, a refusal or a list's rows.
const cases = [
  ("Number of ties", "400", "Track", ".brushes button:first-child"),
  ("Number of ties", "400", "Track", "[role=tab]:last-child"),
  ("Number of ties", "400", "Track", "main .map"),
  ("Number of ties", "400", "Track", ".tie[data-tie='45']"),
  ("Tie spacing, inches", "19.125", "Track", ".tie[data-tie='145']"),
  ("Tie spacing, inches", "19.125", "Track", "[type=checkbox]"),
  ("Curve: most failed in a row", "9", "Track", "[type=checkbox]"),
  ("Straight: most failed in a row", "3", "Breaches", "main .found-list li:first-child button"),
  ("Straight: most failed in a row", "3", "Marking list", "[aria-label='Show tie 126']"),
]

const two_breaches = sketch("...FFF".pad_end(123, '.') + "FFFFF".pad_end(177, '.'))

// All that a click could change.
fn outcome(tab: BrowserTab) -> (Survey, List<Text>) {
  shown = css("[aria-pressed=true], [aria-selected=true], .caption [role=status], main .figure")
  (saved_survey(tab), tab.texts(shown))
}

test "whatever was typed, a click or a tap does what it would have done before the typing" {
  set_time_limit(120s)
  (field, text, view_name, target) = each(cases)
  var outcomes = List<(Survey, List<Text>)>()
  for way in ["click first", "click", "tap"] {
    tab = open_track(two_breaches)
    tab.store(:unsent, "survey", none)
    tab.click(view_name)
    if way == "click first" { tab.click(css(target)) }
    tab.type(field, text)
    if way == "click first" {
      tab.press("tab")
    } else {
      (x, y) = middle_of(tab, css(target))
      if way == "click" {
        click_at(tab, x, y)
      } else {
        tab.finger_down(css("html"), x, y)
        tab.finger_up()
      }
    }

    outcomes.push(outcome(tab))
    tab.close()
  }

  expect outcomes[1] == outcomes[0]
  expect outcomes[2] == outcomes[0]
}

test "a drag after typing runs between the ties that were under the pointer" {
  tab = open_track(sketch(".".repeat(300)))
  ((x, y), (last_x, _)) = (window_place_of(tab, 120), window_place_of(tab, 123))
  tab.type("Number of ties", "400")
  tab.point_at(css("html"), x, y - 12.0)
  tab.pointer_down()
  tab.point_at(css("html"), last_x, y - 12.0)
  expect tab.value("Number of ties") == "400"
  tab.pointer_up()
  expect drawn(tab, "failed") == [120, 121, 122, 123]
}

test "a double click after typing paints only the tie that was first pressed" {
  tab = open_track(sketch(".".repeat(300)))
  (tie, above) = each((120, 12.0), (1, 35.0))
  (x, y) = window_place_of(tab, tie)
  tab.type("Number of ties", "400")
  tab.point_at(css("html"), x, y - above)
  tab.double_click(css("html"))
  expect drawn(tab, "failed") == [tie]
  expect tab.texts(css(".brushes [aria-pressed=true]")) == ["Failed"]
}

test "a click on a tie that the typed number cuts off paints no other" {
  tab = open_track(sketch(".".repeat(300)))
  tab.type("Number of ties", "110")
  (x, y) = window_place_of(tab, 120)
  click_at(tab, x, y)
  expect saved_survey(tab).ties == sketch(".".repeat(110))
}

test "Undo straight after typing takes back what was typed" {
  tab = open_track(sketch(".".repeat(300)))
  tab.press("f")
  tab.type("Number of ties", "400")
  place = tab.bounding_box("Undo")
  click_at(tab, place.x + 10.0, place.y + 10.0)
  expect saved_survey(tab).ties == sketch("F" + ".".repeat(299))
  expect tab.value("Number of ties") == "300" and tab.is_enabled("Redo")
}

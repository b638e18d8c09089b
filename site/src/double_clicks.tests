// The second half of a double click, which may land on something that the first half brought.
import test_tabs { BrowserTab, css }
import ./pages { drawn, figures, open_sample, open_track, point_at_tie, saved_survey, ties_under }
import ./rules/sketch { sketch }

with test_tabs

test "a double click on a breach's link, or on Start, paints nothing" {
  tab = open_sample()
  tab.click("Breaches")
  tab.double_click(css("main li:has(.for-row-breach) button", text: "Ties 121–124"))
  expect tab.count(css(".tie.worn[data-tie='155']")) == 1 and figures(tab) == "52 175 13 1"
  expect ties_under(tab, ".cursor") == (121, 121)

  tab.click("New survey")
  tab.double_click("Start")
  survey = saved_survey(tab)
  expect survey.ties == sketch(".".repeat(3250)) and survey.entered() == 0
}

fn click_tie(tab: BrowserTab, number: Int) {
  point_at_tie(tab, number)
  tab.pointer_down()
  tab.pointer_up()
}

test "quick clicks that begin on the track all paint" {
  tab = open_track(sketch(".".repeat(300)))
  for number in [20, 21] { click_tie(tab, number) }
  point_at_tie(tab, 30)
  tab.double_click(css(".rows"))
  expect drawn(tab, "failed") == [20, 21, 30]

  // The first half puts a joint on, and the second takes it off.
  tab.click(css(".brushes button", text: "Joint"))
  point_at_tie(tab, 40)
  tab.double_click(css(".rows"))
  expect drawn(tab, "joint") == []
  tab.click("Undo")
  expect drawn(tab, "joint") == [40]
}

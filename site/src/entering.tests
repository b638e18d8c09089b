// How far a survey is entered, and what the page says until that's all the way.
import test_tabs { BrowserTab, css }
import ./pages { open_track }
import ./rules/sketch { sketch }

with test_tabs

fn start_survey(tab: BrowserTab, length: Int) {
  tab.click("New survey")
  tab.type("Ties walked", "{length}")
  tab.click("Start")
}

fn open_new_survey(length: Int) -> BrowserTab {
  tab = open_track(sketch("......"))
  start_survey(tab, length)
  tab
}

test "a mile with nothing painted isn't called clear" {
  tab = open_new_survey(3250)
  tab.click("Breaches")
  for is_printing in [false, true] {
    tab.set_printing(is_printing)
    expect not tab.screen().contains("the list clears every limit")
    expect not tab.screen().contains("The whole track is within your limits.")
    expect tab.is_visible("Ties 1–3250 aren't entered yet, and are counted as sound.")
  }

  tab.set_printing(false)
  expect pages.spreadsheet_rows(tab) == ["Not entered,1,3250,0,,,,,Counted as sound"]
}

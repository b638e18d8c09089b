// Undo and Redo from inside a setting's field.
import test_tabs { BrowserTab, css, open_tab }
import ./pages { enter, figures, saved_survey }
import ./rules/sample { sample_survey }

with test_tabs

fn open_sample() -> BrowserTab {
  tab = open_tab("/")
  tab.resize(1280, 900)
  tab
}

test "Ctrl+Z in Number of ties brings back the ties that were cut off" {
  tab = open_sample()
  enter(tab, "Number of ties", "325")
  tab.press("ctrl+z")
  expect tab.value("Number of ties") == "3250" and tab.is_visible("in 3,250 ties")
  expect figures(tab) == "52 175 13 1" and tab.count(css(".notice")) == 0
  tab.press("ctrl+shift+z")
  expect tab.value("Number of ties") == "325" and tab.is_visible("in 325 ties")
  tab.press("ctrl+z")
  tab.click("Breaches")
  tab.reload()
  expect saved_survey(tab) == sample_survey()
}

test "Ctrl+Z in Ties in a bundle brings back the bundles" {
  tab = open_sample()
  enter(tab, "Ties in a bundle", "25")
  expect figures(tab) == "52 175 10 1"
  tab.press("ctrl+z")
  expect tab.value("Ties in a bundle") == "16" and figures(tab) == "52 175 13 1"
}

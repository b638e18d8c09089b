import test_tabs { css, open_tab }
import ./pages { figures, open_sample, open_track, printed_bundles, start_survey }
import ./rules/sketch { sketch }

with test_tabs

test "every tab fits a phone" {
  tab = open_tab("/")
  tab.resize(360, 740)
  for each_tab in Tab.all {
    tab.click(css("[role=tab]", text: each_tab.label))
    expect not tab.overflows_horizontally(css("html"))
  }
}

test "random use doesn't break the page" {
  set_time_limit(120s)
  open_track(sketch("...FFFFF...www...FFF...", locks: "    LLL")).run_random_steps(150)
}

test "painting on the sample mile changes its plan" {
  tab = open_sample()
  expect pages.figures(tab) == "52 175 13 1"
  pages.paint(tab, "Failed", 4, 7)
  expect pages.figures(tab) == "53 176 13 1"
  tab.press("s")
  expect pages.figures(tab) == "52 175 13 1"
}

test "the longest track is planned, with not a sound tie on it" {
  set_time_limit(120s)
  tab = open_track(sketch("Fw".repeat(5000)))

  // Each of 1,666 stretches of six needs two, and the last four ties can share theirs.
  expect tab.texts(css("main .listed dd")) == ["3,332", "1,666 failed, 1,666 worn"]
  tab.press("s")
  expect tab.texts(css("main .listed .figure")) == ["3,332"]
}

test "README's example runs as shown, from a new survey to the printed list" {
  tab = open_sample()
  start_survey(tab, 30)
  for key in "sssffffsss".chars { tab.press("{key}") }
  expect figures(tab) == "1 1 1 0"
  expect tab.texts(css("main .unmet .detail")) == ["in the ties entered so far"]
  expect tab.texts(css("main .notice p"))
    == ["Ties 11–30 aren't entered yet, and are counted as sound."]
  tab.click("Breaches")
  expect tab.texts(css("main .found-list :is(button, p)"))
    == ["Ties 4–7", "4 failed in a row, limit 3"]

  tab.click("The rest are sound")
  expect tab.texts(css("main .unmet .detail")) == ["the list clears every limit"]
  expect printed_bundles(tab)
    == ["Bundle 1: drop at tie 7, 10 ft", "1 to use, 15 spare", "7 failed, 10 ft"]
}

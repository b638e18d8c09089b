import test_tabs { css, open_tab }
import ./pages { open_sample, open_track }
import ./rules/sketch { sketch }

with test_tabs

test "a saved survey that can't be read gives way to the sample, with a warning" {
  tab = open_tab("/")
  expect tab.count(css(".alert")) == 0
  tab.store(each(test_tabs.TabStorageArea.unsent, :local), "survey", "\{")
  tab.reload()
  expect tab.count(css(".alert")) == 1 and tab.value("Number of ties") == "3250"
}

test "every tab fits a phone" {
  tab = open_tab("/")
  tab.resize(360, 740)
  for each_tab in Tab.all {
    tab.click(css("[role=tab]", text: each_tab.label))
    expect not tab.overflows_horizontally(css("html"))
  }
}

test "random use doesn't break the page" {
  set_time_limit(120s)
  open_track(sketch("...FFFFF...www...FFF...", locks: "    LLL")).run_random_steps(150)
}

test "painting on the sample mile changes its plan" {
  tab = open_sample()
  expect pages.figures(tab) == "52 175 13 1"
  pages.paint(tab, "Failed", 4, 7)
  expect pages.figures(tab) == "53 176 13 1"
  tab.press("s")
  expect pages.figures(tab) == "52 175 13 1"
}

test "the longest track is planned, with not a sound tie on it" {
  set_time_limit(120s)
  tab = open_track(sketch("Fw".repeat(5000)))

  // Each of 1,666 stretches of six needs two, and the last four ties can share theirs.
  expect tab.texts(css("main .listed dd")) == ["3,332", "1,666 failed, 1,666 worn"]
  tab.press("s")
  expect tab.texts(css("main .listed .figure")) == ["3,332"]
}

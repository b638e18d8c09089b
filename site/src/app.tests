import test_tabs { css, open_tab }
import ./pages { open_track }
import ./rules/sketch { sketch }

with test_tabs

test "a saved survey that can't be read gives way to the sample, with a warning" {
  tab = open_tab("/")
  expect tab.count(css(".alert")) == 0
  tab.store(:local, "survey", "\{")
  tab.reload()
  expect tab.count(css(".alert")) == 1 and tab.value("Number of ties") == "3250"
}

test "every tab fits a phone" {
  tab = open_tab("/")
  tab.resize(360, 740)
  for each_tab in Tab.all {
    tab.click(css("[role=tab]", text: each_tab.label))
    expect not tab.overflows_horizontally(css("html"))
  }
}

test "random use doesn't break the page" {
  set_time_limit(120s)
  open_track(sketch("...FFFFF...www...FFF...", locks: "    LLL")).run_random_steps(150)
}

import test_tabs { css }
import ../pages { open_track, set_field, spreadsheet_rows }
import ../rules/sketch { sketch }

with test_tabs

test "the printout has the limits, each bundle with its marks, and what can't be met" {
  tab = open_track(
    sketch("...FFFFF...www...FFF...", joints: "            j", locks: "            LL   LLL")
  )
  set_field(tab, "Longest carry, feet", "5")
  expect not tab.is_visible("Tie marking list")
  tab.set_printing(true)
  expect tab.is_visible("Tie marking list") and not tab.is_visible(css(".app"))
  expect tab.texts(css(".terms p")) == [
    "Straight: at most 2 failed in a row, at least 2 sound in any 6, and at least 1 sound of the 3 at a joint.",
    "Curves: at most 1 failed in a row, at least 3 sound in any 6, and at least 2 sound of the 3 at a joint.",
    "Feet are from tie 1, at 24.00 inches a tie.",
  ]
  expect tab.texts(css(".bundle :is(span, li)")) == [
    "Bundle 1: drop at tie 6, 10 ft", "1 to use, 15 spare", "6 failed, 10 ft",
    "Bundle 2: drop at tie 12, 22 ft", "1 to use, 15 spare", "12 worn, 22 ft",
  ]
  expect tab.is_visible("Ties 18–20")
}

test "the printout has every mark, whatever the list on the screen is showing" {
  tab = open_track(sketch("...FFF".repeat(40) + "..."))
  tab.click("Marking list")
  tab.type(css("input[type=search]"), "worn")
  tab.set_printing(true)
  expect tab.texts(css(".bundle li b")) == List.filled_by(40, index => "{6 * index + 6}")
}

test "the printout and the spreadsheet put each mark under its own bundle" {
  tab = open_track(sketch("...FFF".repeat(3) + ".".repeat(20) + "...FFF".repeat(2) + "..."))
  set_field(tab, "Ties in a bundle", "3")
  expect spreadsheet_rows(tab) == [
    `Drop,12,,22,,,,1,"3 to use, 0 spare"`,
    "Replace,6,,10,Failed,Straight,Failed in a row,1,",
    "Replace,12,,22,Failed,Straight,Failed in a row,1,",
    "Replace,18,,34,Failed,Straight,Failed in a row,1,",
    `Drop,44,,86,,,,2,"2 to use, 1 spare"`,
    "Replace,44,,86,Failed,Straight,Failed in a row,2,",
    "Replace,50,,98,Failed,Straight,Failed in a row,2,",
  ]

  // The crew needs the ties as they were found, whichever view is on the screen.
  tab.click("After the work")
  tab.set_printing(true)
  expect tab.texts(css(".bundle :is(span, li)")) == [
    "Bundle 1: drop at tie 12, 22 ft", "3 to use, 0 spare",
    "6 failed, 10 ft", "12 failed, 22 ft", "18 failed, 34 ft",
    "Bundle 2: drop at tie 44, 86 ft", "2 to use, 1 spare",
    "44 failed, 86 ft", "50 failed, 98 ft",
  ]
}

test "the longest marks fit their columns on a sheet of paper" {
  set_time_limit(120s)
  tab = open_track(
    sketch(".".repeat(9988) + "F".repeat(12), pins: " ".repeat(9988) + "p".repeat(12))
  )
  set_field(tab, "Tie spacing, inches", "60")
  tab.resize(700, 900)
  tab.set_printing(true)
  expect tab.texts(css(".bundle li:last-child")) == ["10000 failed, 49,995 ft, pinned"]
  expect not tab.overflows_horizontally(css(".bundle li:last-child"))
}

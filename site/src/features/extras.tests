// Using spares on failed ties.
import test_tabs { BrowserTab, css, open_tab }
import ../pages {
  choose_file, drawn, figures, open_file, open_survey, paint, printed_bundles, save_survey,
  spreadsheet_rows, start_survey,
}
import ../rules/spares { one_bundle, two_bundles }
import ../rules/survey { Survey }

with test_tabs

const box = "Use spares on failed ties"
const assurance = "Extras use up spare ties. No limit depends on them."

fn details(tab: BrowserTab) -> List<Text> { tab.texts(css("main :is(.listed, .dropped) .detail")) }

fn prints_assurance(tab: BrowserTab) -> Bool {
  tab.set_printing(true)
  is_printed = tab.is_visible(assurance)
  tab.set_printing(false)
  is_printed
}

test "extras are marks on the track, in the figures and on every list" {
  set_time_limit(120s)
  tab = open_survey(Survey { ..one_bundle, bundle_size: 4 })
  expect drawn(tab, "picked") == [5, 6, 14, 20] and drawn(tab, "extra") == [5, 14, 20]
  expect details(tab) == ["4 failed, 0 worn, 3 extra", "4 ties, 0 spare"]
  expect spreadsheet_rows(tab) == [
    `Drop,6,,10,,,,1,"4 to use, 0 spare"`,
    "Replace,5,,8,Failed,Straight,Failed in a row,1,Extra",
    "Replace,6,,10,Failed,Straight,Failed in a row,1,",
    "Replace,14,,26,Failed,Curve,,1,Extra",
    "Replace,20,,38,Failed,Straight,,1,Extra",
  ]
  expect printed_bundles(tab)[2..] == [
    "5 failed, 8 ft, extra",
    "6 failed, 10 ft",
    "14 failed, 26 ft, extra",
    "20 failed, 38 ft, extra",
  ]
  expect prints_assurance(tab)
  tab.click("After the work")
  expect drawn(tab, "new") == [5, 6, 14, 20] and drawn(tab, "extra") == []
  tab.click("Bundles")
  expect tab.texts(css("td")).join("|") == "1|6|10|5–20|4|0|28"
  tab.click("Marking list")
  expect tab.texts(css("td:last-child")) == ["Extra", "", "Extra", "Extra"]
  tab.click("Show tie 20")
  expect tab.is_visible("Tie 20 at 38 ft: failed, at a joint, extra. Replace it.")
}

test "nothing speaks of extras while there are none" {
  tab = open_survey(Survey { ..one_bundle, bundle_size: 1 })
  expect details(tab) == ["1 failed, 0 worn", "1 tie, 0 spare"] and not prints_assurance(tab)
}

test "pinning an extra makes it an ordinary pin, which stays when the box is turned off" {
  set_time_limit(120s)
  tab = open_survey(one_bundle)
  expect details(tab) == ["6 failed, 0 worn, 5 extra", "16 ties, 10 spare"]
  paint(tab, "Pin", 14, 14)
  expect drawn(tab, "pinned") == [14] and not drawn(tab, "extra").has(14)
  tab.click(box)
  expect drawn(tab, "picked") == [6, 14] and not tab.is_checked(box)
  tab.click("Undo")
  expect tab.is_checked(box) and details(tab)[0].contains("1 pinned, ")
}

const two_bundles_printed: List<Text> = [
  "Bundle 1: drop at tie 3, 4 ft", "4 to use, 0 spare",
  "2 worn, 2 ft, pinned", "3 worn, 4 ft, pinned", "4 worn, 6 ft, pinned", "12 failed, 22 ft, extra",
  "Bundle 2: drop at tie 20, 38 ft", "3 to use, 1 spare",
  "20 worn, 38 ft, pinned", "22 worn, 42 ft, pinned", "25 failed, 48 ft, extra",
]

test "pins and the box are kept through a reload, a second tab and a file" {
  set_time_limit(120s)
  tab = open_survey(Survey { ..two_bundles, uses_spares: false })
  second = open_tab("/")
  second.resize(1280, 900)
  paint(second, "Pin", 22, 22)
  tab.click(box)
  paint(second, "Pin", 22, 22)
  expect printed_bundles(tab) == two_bundles_printed
  expect printed_bundles(second) == two_bundles_printed and second.is_checked(box)
  tab.reload()
  expect printed_bundles(tab) == two_bundles_printed
  expect details(tab) == ["2 failed, 5 worn, 5 pinned, 2 extra", "8 ties, 1 spare"]

  saved = save_survey(tab).text()
  other = open_tab("/", browser: "other")
  choose_file(other, saved.replace(`"worn"`, `"sound"`))
  expect other.is_visible(css(".toast[data-kind=error]")) and not other.is_visible("Replace it")
  open_file(other, saved)
  expect printed_bundles(other) == two_bundles_printed
}

// This is as the page wrote it before there were pins.
const older_survey =
  `{"name":"","ties":[{"condition":"failed","is_locked":false}],"ties_to_enter":0}`

test "a new survey keeps the box, and an older one has it off" {
  set_time_limit(120s)
  tab = open_survey(two_bundles)
  start_survey(tab, 30)
  expect tab.is_checked(box) and drawn(tab, "pinned") == []
  if each(true, false) {
    open_file(tab, older_survey)
  } else {
    tab.store(:unsent, "survey", older_survey)
    tab.reload()
  }

  expect not tab.is_checked(box) and drawn(tab, "failed") == [1] and drawn(tab, "pinned") == []
}

test "the sample starts with the box off, and has no spares with it on" {
  set_time_limit(120s)
  tab = open_tab("/")
  expect figures(tab) == "52 175 13 1" and not tab.is_checked(box)
  tab.click(box)
  expect figures(tab) == "52 208 13 1"
  expect details(tab) == ["191 failed, 17 worn, 33 extra", "208 ties, 0 spare"]
}

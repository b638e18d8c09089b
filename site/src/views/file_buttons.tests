import test_tabs { css }
import ../pages {
  choose_file, drawn, open_file, open_track, paint, save_spreadsheet, save_survey, saved_survey,
  set_field, spreadsheet_rows,
}
import ../rules/sketch { sketch }

with test_tabs

test "a saved file brings back the ties and the limits" {
  tab = open_track(sketch("..F.w", joints: "j"))
  file = save_survey(tab)
  expect file.name == "Test spur.json"

  paint(tab, "Sound", 1, 5)
  set_field(tab, "Ties in a stretch", "9")
  open_file(tab, file.text(), name: file.name)
  expect drawn(tab, "failed") == [3]
  expect drawn(tab, "worn") == [5] and drawn(tab, "joint") == [1]
  expect tab.value("Ties in a stretch") == "6"
}

test "choosing a file doesn't by itself throw away the survey that's open" {
  tab = open_track(sketch("..F.."))
  choose_file(tab, `{"name":"Last year","ties":[{}]}`)
  tab.reload()
  expect drawn(tab, "failed") == [3]
}

test "each way to replace the survey warns first, and can be called off" {
  set_time_limit(120s)
  tab = open_track(sketch("..F.."))
  if each(true, false) {
    tab.click("New survey")
  } else {
    choose_file(tab, `{"name":"","ties":[{}]}`)
  }

  expect tab.count(css("dialog"), showing: "save that to a file first") == 1
  if each(true, false) { tab.click("Cancel") } else { tab.press("escape") }
  expect drawn(tab, "failed") == [3] and tab.is_disabled("Undo")
}

test "a file that isn't a survey is refused" {
  set_time_limit(120s)
  text = each(
    "hello",
    "\{}",
    `{"name":"","ties":[]}`,
    `{"name":"","ties":[{}],"bundle_size":0}`,
    `{"name":"","ties":[{"Condition":"failed"}]}`,
    `{"name":"","ties":[{}],"limit":{"stretch":9}}`,
    `{"name":"","ties":[{}],"ties_to_enter":2}`,
    `{"name":"","ties":[{"condition":"failed"}],"ties_to_enter":1}`,
    `{"name":"","ties":[{"condition":"sound","is_pinned":true}]}`,
    `{"name":"","ties":[{"condition":"failed","is_locked":true,"is_pinned":true}]}`,
  )
  tab = open_track(sketch("..F.."))
  choose_file(tab, text)
  expect test_tabs.becomes_true(2s, () => tab.is_visible(css(".toast[data-kind=error]")))
  expect drawn(tab, "failed") == [3] and tab.is_disabled("Undo")
}

test "the spreadsheet has the marking list, and typing in its menu paints nothing" {
  tab = open_track(sketch("...FFF..."))
  tab.click("Save")
  tab.press("f")
  tab.click("Marking list, for a spreadsheet")
  expect tab.is_disabled("Undo")
  expect tab.downloads()[0].text()
    == "Item,Tie,To tie,Feet,Condition,Track,Part of,Bundle,Note\r\n"
      + "Drop,6,,10,,,,1,\"1 to use, 15 spare\"\r\n"
      + "Replace,6,,10,Failed,Straight,Failed in a row,1,\r\n"
}

test "the spreadsheet names a limit that can't be met, though there's nothing to mark" {
  tab = open_track(sketch("...FFFF...", locks: "   LLLL"))
  expect spreadsheet_rows(tab) == [
    `Can't be met,4,7,6,,,,,"4 failed in a row, limit 2. Only replacing locked ties would clear it."`,
  ]
}

test "the spreadsheet has what can't be met, and then each drop with its marks" {
  tab = open_track(sketch("...FFF......FFFF...", locks: "            LLLL"))
  expect spreadsheet_rows(tab) == [
    `Can't be met,13,16,24,,,,,"4 failed in a row, limit 2. Only replacing locked ties would clear it."`,
    `Drop,6,,10,,,,1,"1 to use, 15 spare"`,
    "Replace,6,,10,Failed,Straight,Failed in a row,1,",
  ]
}

test "the sample's spreadsheet has the whole job" {
  rows = spreadsheet_rows(test_tabs.open_tab("/"))
  counts =
    ["Can't be met,", "Drop,", "Replace,"].map(item => rows.count(it => it.starts_with(item)))
  expect counts == [1, 13, 175] and rows.size == 189
}

test "a file has the survey's name without its outer spaces, or is called Survey" {
  (name, stem) = each(("", "Survey"), ("   ", "Survey"), (" Mill lead ", "Mill lead"))
  tab = open_track(sketch("..F.."))
  set_field(tab, "Survey name", name)
  expect saved_survey(tab).name == name
  expect save_survey(tab).name == "{stem}.json" and save_spreadsheet(tab).name == "{stem}.csv"
}

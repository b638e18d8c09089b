import test_tabs { css, open_tab }
import ../pages { drawn, figures, open_sound_track, open_track, set_field }
import ../rules/sketch { sketch }

with test_tabs

test "a new survey has its joints, keeps the limits, and can be undone" {
  tab = open_track(sketch("..F.."))
  tab.click("New survey")
  tab.type("Line and mileposts", "Mill lead")
  tab.type("Ties walked", "53")
  tab.type("Ties from joint to joint", "24")
  tab.type("First joint at tie", "5")
  tab.click("Start")
  expect tab.count(css(".tie.sound")) == 53 and drawn(tab, "joint") == [5, 29, 53]
  expect tab.value("Survey name") == "Mill lead" and tab.value("Ties in a stretch") == "6"
  tab.click("Undo")
  expect tab.value("Survey name") == "Test spur" and drawn(tab, "failed") == [3]
}

test "a form that's wrong or canceled changes nothing" {
  tab = open_track(sketch("..F.."))
  tab.click("New survey")
  for text in ["", "0", "10001"] {
    tab.type("Ties walked", text)
    tab.click("Start")
  }

  tab.press_in("Cancel", "f")
  tab.click("Cancel")
  expect drawn(tab, "failed") == [3] and tab.is_disabled("Undo")
}

test "the sample can be brought back" {
  tab = open_track(sketch("..F.."))
  tab.click("New survey")
  tab.click("Load the sample")
  expect tab.value("Number of ties") == "3250"
}

test "loading the sample keeps the use of spares, and the size of a bundle" {
  tab = open_sound_track(30)
  tab.click("Use spares on failed ties")
  set_field(tab, "Ties in a bundle", "25")
  tab.click("New survey")
  tab.click("Load the sample")
  expect tab.is_checked("Use spares on failed ties") and tab.value("Ties in a bundle") == "25"
  expect figures(tab) == "52 247 10 1"
}

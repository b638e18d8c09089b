import test_tabs { css }
import ../pages { open_track, paint }
import ../rules/sketch { sketch }

with test_tabs

test "every breach is listed, and one that can't be met is named until it's unlocked" {
  tab = open_track(sketch("...FFFF....wwwww...", locks: "    LLL"))
  tab.click("Breaches")
  expect tab.texts(css(".found-list :is(button, p)")) == [
    "Ties 4–7", "4 failed in a row, limit 2",
    "Ties 11–17", "1 sound in the worst 6, needs 2",
  ]
  expect tab.texts(css(".unmet-list :is(button, p)"))
    == ["Ties 5–7", "3 failed in a row, limit 2. Only replacing locked ties would clear it."]
  tab.click("Ties 5–7")
  paint(tab, "Locked", 5, 5)
  tab.click("Breaches")
  expect tab.count(css(".unmet-list")) == 0
}

test "a track with no breaches says so" {
  tab = open_track(sketch("......"))
  tab.click("Breaches")
  expect tab.is_visible("The whole track is within your limits.")
}

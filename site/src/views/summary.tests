import test_tabs { css }
import ../pages { figures, open_track }
import ../rules/sketch { sketch }

with test_tabs

test "the figures add up" {
  tab = open_track(
    sketch("...FFFFF...www...FFF...FFF...", joints: "            j", locks: "                 LLL")
  )
  expect figures(tab) == "5 3 1 1"
  expect tab.texts(css("main .detail"))
    == ["in 29 ties", "2 failed, 1 worn", "16 ties, 13 spare", "left after the work"]
}

test "a sound track needs nothing" {
  tab = open_track(sketch("........"))
  expect figures(tab) == "0 0 0 0" and tab.is_visible("the list clears every limit")
}

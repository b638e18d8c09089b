import test_tabs { becomes_true, css }
import ../pages { open_track, row_height, set_field, ties_under }
import ../rules/sketch { sketch }

with test_tabs

const track = sketch(
  "...FFFFF...www...FFF...",
  curves: "                  c",
  joints: "            j",
  locks: "            LL",
)

test "the marking list has each tie, where it is, why, and its bundle" {
  tab = open_track(track)
  set_field(tab, "Ties in a bundle", "2")
  tab.click("Marking list")
  expect tab.texts(css("td")).chunks(7).list().map(row => row.join("|")) == [
    "6|10|Failed|Straight|Failed in a row, Weak stretch|1|",
    "12|22|Worn|Straight|Weak joint|1|",
    "19|36|Failed|Curve|Failed in a row|2|",
  ]
}

test "each bundle has its place, its ties, its spares and its longest carry" {
  tab = open_track(track)
  set_field(tab, "Longest carry, feet", "10")
  tab.click("Bundles")
  expect tab.texts(css("td")).chunks(7).list().map(row => row.join("|"))
    == ["1|7|12|6–12|2|14|10", "2|19|36|19|1|15|0"]
}

test "a tie on a list leads to its place on the track" {
  tab = open_track(sketch(".".repeat(2000) + "FFFFF" + ".".repeat(1000)))
  tab.click("Marking list")
  tab.click("Show tie 2003")
  expect ties_under(tab, ".cursor") == (2003, 2003)
  below_top = tab.bounding_box(css(".cursor")).y - tab.bounding_box(css("#strip")).y
  expect 0.0 < below_top < row_height

  // The place is kept through a look at another tab.
  tab.click("Bundles")
  tab.click("Track")
  expect ties_under(tab, ".tie.picked") == (2003, 2003)
}

test "empty lists say so" {
  tab = open_track(sketch("......"))
  tab.click("Marking list")
  expect tab.is_visible("There are no ties to mark.")
  tab.click("Bundles")
  expect tab.is_visible("No bundles are needed.")
}

test "a mark's note is in sight beside the longest reasons, in the narrowest window with a sidebar" {
  tab = open_track(sketch("...FFFFF...", joints: "     j", pins: "     p"))
  tab.resize(1000, 700)
  tab.click("Marking list")
  expect tab.is_visible("Failed in a row, Weak stretch, Weak joint")
  (note, page) = (tab.bounding_box(css("td", text: "Pinned")), tab.bounding_box(css("main")))
  expect note.x + note.width <= page.x + page.width
}

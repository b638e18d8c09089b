import test_tabs { BrowserTab, css }
import ../pages { click_at, open_sound_track, open_track, set_field, ties_under }
import ../rules/sketch { sketch }

with test_tabs

// There are 1,300 ties, which is ten to a bar.
const long_track = sketch(".".repeat(650) + "FFF....w.w" + ".".repeat(640), curves: "  ccc")

fn box_of(tab: BrowserTab, selector: Str) -> Text {
  ["x", "y", "width", "height"]
    .map(name => tab.attribute(css("main {selector}"), name) else "0")
    .join(" ")
}

test "the overview shows the conditions, curves, breaches and bundles where they are" {
  tab = open_track(long_track)
  expect box_of(tab, ".failed-bar[x='650']") == "650 70 8 30"
  expect box_of(tab, ".worn-bar[x='650']") == "650 50 8 20"
  expect box_of(tab, ".bend") == "2 0 3 100"
  expect box_of(tab, ".underline") == "650 114 3 10"
  (map, flag) = (tab.bounding_box(css("main .map")), tab.bounding_box(css("main .flag")))
  expect ((flag.x + flag.width / 2.0 - map.x) / map.width * 1300.0).floor() == 652.0

  tab.click("After the work")
  expect box_of(tab, ".failed-bar[x='650']") == "650 80 8 20"
  expect tab.count(css("main .underline")) == 0
}

test "a press on the overview goes to that place, from any tab" {
  tab = open_track(long_track)
  tab.click("Bundles")
  width = tab.bounding_box(css("main .map")).width
  click_at(tab, width * 999.5 / 1300.0, 30.0, within: "main .map")
  tab.point_at(css("main .map"), 5.0, 30.0)
  expect ties_under(tab, ".cursor") == (1000, 1000)
}

test "the overview sets the ties that aren't entered apart, just while there are any" {
  tab = open_track(long_track)
  expect tab.count(css("main .map :is(.entered, .not-entered)")) == 0
  set_field(tab, "Number of ties", "1500")
  expect box_of(tab, ".map .entered") == "0 30 1300 70"
  expect box_of(tab, ".map .not-entered") == "1300 30 200 70"
}

fn point_at_place(tab: BrowserTab, tie: Int, length: Int) {
  width = tab.bounding_box(css("main .map")).width
  tab.point_at(css("main .map"), width * (F64(tie) - 0.5) / F64(length), 30.0)
}

test "the cursor follows a drag along the overview, which leaves nothing to undo" {
  tab = open_sound_track(1000)
  point_at_place(tab, 200, 1000)
  tab.pointer_down()
  for number in [250, 450, 700] {
    point_at_place(tab, number, 1000)
    expect ties_under(tab, ".cursor") == (number, number)
  }

  tab.pointer_up()
  expect ties_under(tab, ".cursor") == (700, 700) and tab.is_disabled("Undo")
}

import test_tabs { css }
import ../pages { open_track }
import ../rules/sketch { sketch }

with test_tabs

test "a message that what was typed brings up doesn't take the click" {
  tab = open_track(sketch(".".repeat(300)))
  tab.resize(1280, 620)
  pages.set_field(tab, "Number of ties", "250")
  tab.type("Number of ties", "200")
  place = tab.bounding_box(css(".choice"))
  tab.point_at(css("html"), place.x + 50.0, place.y + 10.0)
  tab.pointer_down()
  expect tab.bounding_boxes(css(".toast")).any(toast => toast.overlaps(place))
  tab.pointer_up()
  expect tab.is_checked("Use spares on failed ties")
}

test "a click on a field goes to it, even from a message that has the focus" {
  tab = open_track(sketch(".".repeat(300)))
  tab.type("Number of ties", "200")
  for _ in 0..2 { tab.press("tab") }
  expect tab.is_focused("Dismiss")
  tab.click("Ties in a bundle")
  expect tab.is_focused("Ties in a bundle")
}

import test_tabs { css }
import ../pages { drawn, figures, open_track, set_field }
import ../rules/sketch { sketch }

with test_tabs

test "the limits on a row apply to their own kind of track" {
  tab = open_track(sketch("...FFF......FFF...", curves: "          cccccccc"))
  set_field(tab, "Straight: most failed in a row", "3")
  expect drawn(tab, "picked") == [14]
  set_field(tab, "Curve: most failed in a row", "0")
  expect drawn(tab, "picked") == [13, 14, 15]
  tab.click("Undo")
  expect tab.value("Curve: most failed in a row") == "1"
}

test "the limits on a stretch change the plan" {
  tab = open_track(sketch("...www.........www...", curves: "              ccccccc"))
  expect figures(tab) == "0 0 0 0"
  set_field(tab, "Curve: least sound in a stretch", "6")
  expect drawn(tab, "picked") == [16, 17, 18]
  set_field(tab, "Straight: least sound in a stretch", "4")
  expect figures(tab) == "2 4 1 0"
  set_field(tab, "Ties in a stretch", "8")
  expect figures(tab) == "1 1 1 0"
}

test "the limits at a joint change the plan" {
  tab = open_track(sketch("...w......w...", curves: "         ccc", joints: "   j      j"))
  set_field(tab, "Curve: least sound at a joint", "3")
  expect drawn(tab, "picked") == [11]
  set_field(tab, "Straight: least sound at a joint", "3")
  expect drawn(tab, "picked") == [4, 11]
  set_field(tab, "Ties each side of a joint", "2")
  expect drawn(tab, "picked") == []
}

test "the bundles follow their size, the carry and the spacing" {
  // Ties 6 and 16 are replaced, which are 20 feet apart.
  tab = open_track(sketch("...FFFFF.....FFFFF..."))
  set_field(tab, "Longest carry, feet", "9")
  expect figures(tab) == "4 2 2 0"
  set_field(tab, "Tie spacing, inches", "21.5")
  expect figures(tab) == "4 2 1 0"
  set_field(tab, "Ties in a bundle", "1")
  expect figures(tab) == "4 2 2 0"
}

test "an entry that isn't a count changes nothing" {
  tab = open_track(sketch("...FFFFF..."))
  for text in ["", "0", "-3", "2.5", "201"] {
    set_field(tab, "Ties in a bundle", text)
    tab.press("tab")
    expect tab.value("Ties in a bundle") == "16" and tab.is_disabled("Undo")
  }
}

test "a number that's too large is refused with the largest that would do" {
  tab = open_track(sketch("........"))
  for (field, largest) in [
    ("Straight: most failed in a row", "200"),
    ("Curve: least sound in a stretch", "200"),
    ("Ties in a stretch", "200"),
    ("Ties each side of a joint", "200"),
    ("Ties in a bundle", "200"),
    ("Longest carry, feet", "5280"),
    ("Tie spacing, inches", "60"),
    ("Number of ties", "10,000"),
  ] {
    before = tab.value(field)
    set_field(tab, field, "99999")
    expect tab.screen()
      .lines()
      .any(it => it.starts_with("{field}: ") and it.contains(" {largest}."))
    tab.press("tab")
    expect tab.value(field) == before and tab.is_disabled("Undo")
  }
}

test "a typed limit is in force once the track is painted, by a mouse, a tap or a slide" {
  tab = open_track(sketch("........"))
  tab.type("Straight: most failed in a row", "0")
  (is_touch, last) = each((false, 3), (true, 2), (true, 3))
  if is_touch {
    ((x, y), (last_x, _)) = (pages.place_of(tab, 2), pages.place_of(tab, last))
    tab.finger_down(css(".rows"), x, y)
    tab.finger_move(css(".rows"), last_x, y)
    tab.finger_up()
  } else {
    pages.paint(tab, "Failed", 2, last)
  }

  expect drawn(tab, "picked") == List.filled_by(last - 1, index => index + 2)
}

test "limits that look like slips are pointed out" {
  tab = open_track(sketch("........"))
  set_field(tab, "Curve: least sound in a stretch", "6")
  set_field(tab, "Curve: least sound at a joint", "3")
  expect tab.count(css(".caution")) == 0
  set_field(tab, "Straight: least sound in a stretch", "7")
  set_field(tab, "Curve: least sound at a joint", "4")
  expect tab.texts(css(".caution")) == [
    "A curve value is looser than the straight one, so the straight one is used on curves too.",
    "A stretch of 6 can't hold 7 sound ties.",
    "A joint can't have 4 sound ties out of 3.",
  ]
  expect figures(tab) == "1 0 0 1"
}

test "the track grows and shrinks at its far end, and the cursor stays on it" {
  tab = open_track(sketch(".F...F"))
  set_field(tab, "Number of ties", "9")
  pages.paint(tab, "Failed", 9, 9)
  expect drawn(tab, "failed") == [2, 6, 9]
  set_field(tab, "Number of ties", "4")
  expect drawn(tab, "failed") == [2] and tab.is_visible("Tie 4 at 6 ft: sound.")
  expect tab.is_visible("Took 5 ties off the end. You can undo that.")
}

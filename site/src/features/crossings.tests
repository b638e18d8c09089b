// Keeping bundles off the locked ties.
import test_tabs { BrowserTab, css }
import ../pages {
  drawn, open_survey, open_track, paint, printed_bundles, spreadsheet_rows, test_spur, ties_under,
}
import ../rules/sketch { sketch }
import ../rules/survey { Survey }
import ../rules/track { Tie }

with test_tabs

const two_rows = "FFF............FFF............"
const crossing = "     LLLL"

fn short_carry(ties: [Tie]) -> Survey { Survey { ..test_spur(ties), longest_carry: 20 } }

// The ties that the only bundle is centered on, on the track and in the overview.
fn flags(tab: BrowserTab) -> (Int, Int) {
  (first, last) = ties_under(tab, ".track-row .drop")
  (map, flag) = (tab.bounding_box(css("main .map")), tab.bounding_box(css("main .flag")))
  place = (flag.x + flag.width / 2.0 - map.x) / map.width * 30.0
  ((first + last) / 2, place.floor().to_int_clamped(0, 9999) + 1)
}

test "a bundle is dropped beside a crossing, on the screen, on paper and in the spreadsheet" {
  tab = open_survey(short_carry(sketch(two_rows, locks: crossing)))
  expect flags(tab) == (10, 10)
  expect printed_bundles(tab)[0] == "Bundle 1: drop at tie 10, 18 ft"
  expect spreadsheet_rows(tab) == [
    `Drop,10,,18,,,,1,"2 to use, 14 spare"`,
    "Replace,3,,4,Failed,Straight,Failed in a row,1,",
    "Replace,18,,34,Failed,Straight,Failed in a row,1,",
  ]
  tab.click("Bundles")
  expect tab.texts(css("td")).join("|") == "1|10|18|3–18|2|14|16"
}

test "locking the tie under a drop moves it at once, and undo moves it back" {
  tab = open_survey(short_carry(sketch(two_rows)))
  expect flags(tab) == (8, 8)
  paint(tab, "Locked", 6, 9)
  expect flags(tab) == (10, 10)
  tab.click("Undo")
  expect flags(tab) == (8, 8)
}

test "a bundle goes before a crossing, if the ties after it are out of reach" {
  tab = open_survey(
    short_carry(
      sketch(
        "..w.............ww............",
        locks: "           LLLLL",
        pins: "  p             pp",
      )
    )
  )

  expect printed_bundles(tab)[..2] == ["Bundle 1: drop at tie 11, 20 ft", "3 to use, 13 spare"]
}

test "spares are measured from where the bundle is now dropped" {
  set_time_limit(120s)
  survey = short_carry(sketch("FFF............FFF.FF.........", locks: crossing))
  (bundle_size, extras, usage) =
    each((16, "1 2 16 17 20", "7 to use, 9 spare"), (5, "2 16 17", "5 to use, 0 spare"))

  tab = open_survey(Survey { ..survey, bundle_size, uses_spares: true })
  expect drawn(tab, "extra").map(number => "{number}").join(" ") == extras
  expect printed_bundles(tab)[..2] == ["Bundle 1: drop at tie 10, 18 ft", usage]
}

test "a bundle that serves both sides of a crossing takes the lower of two ties as good" {
  ties = sketch("....w....w....................", locks: crossing, pins: "    p    p")
  tab = open_track(ties)
  expect printed_bundles(tab)[..2] == ["Bundle 1: drop at tie 5, 8 ft", "2 to use, 14 spare"]
}

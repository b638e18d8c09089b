// The screen, the printout and the spreadsheet each have readers who see only that one.
import csv
import random
import test_tabs { BrowserTab, css }
import ../pages { open_track, save_spreadsheet, set_field }
import ../rules/track { Condition, Tie }

with test_tabs

// What one of the three tells its reader, in the printout's words.
data Account { unmet: List<Text> = [], bundles: List<Text> = [] }

fn printed(tie: Str, condition: Str, feet: Str, note: Str) -> Text {
  "{tie} {condition}, {feet} ft{if note == "" { "" } else { ", " }}{note}".lower_ascii()
}

fn on_screen(tab: BrowserTab) -> Account {
  tab.click("Breaches")
  var account = Account { unmet: tab.texts(css("main .unmet-list :is(button, p)")) }
  tab.click("Marking list")
  marks = tab.texts(css("td"))
  tab.click("Bundles")
  for drop in tab.texts(css("td")).chunks(7) {
    [bundle, at, feet, _, used, spare, _] = drop else continue
    account.bundles.push("Bundle {bundle}: drop at tie {at}, {feet} ft")
    account.bundles.push("{used} to use, {spare} spare")
    for mark in marks.chunks(7) {
      if mark[5] == bundle {
        account.bundles.push(printed(mark[0], mark[2], mark[1], mark[6]))
      }
    }
  }

  account
}

fn on_paper(tab: BrowserTab) -> Account {
  tab.set_printing(true)
  account = Account {
    unmet: tab.texts(css(".printout .unmet-list :is(button, p)")),
    bundles: tab.texts(css(".bundle :is(span, li)")),
  }

  tab.set_printing(false)
  account
}

fn in_spreadsheet(tab: BrowserTab) -> Account {
  var account = Account {}, dropped = ""
  for row in csv.rows(save_spreadsheet(tab).text(), ',')[1..] {
    match row {
      ["Can't be met", first, last, _, "", "", "", "", note] => {
        account.unmet.push(if first == last { "Tie {first}" } else { "Ties {first}–{last}" })
        account.unmet.push(note)
      }
      ["Drop", at, "", feet, "", "", "", bundle, note] => {
        account.bundles.extend(["Bundle {bundle}: drop at tie {at}, {feet} ft", note])
        dropped = bundle
      }
      ["Replace", at, "", feet, condition, _, _, bundle, note] if bundle == dropped =>
        account.bundles.push(printed(at, condition, feet, note))
      else => account.bundles.push("a stray row: {row.join(",")}")
    }
  }

  account
}

// About two thirds of its ties are bad, and half are locked. A rotten crossing is put somewhere
// on it, so that there's always a limit that can't be met. Some of the ties are pinned.
fn drawn_track(seed: Int) -> List<Tie> {
  var rng = random.new(seed)
  var ties = List.filled_by(40, at => Tie {
    condition: Condition.all[rng.below(3)],
    is_curve: 25 <= at < 35,
    has_joint: rng.below(6) == 0,
    is_locked: rng.below(2) == 0,
  })

  crossing = rng.below(38)
  for at in crossing..crossing + 3 { ties[at] = Tie { condition: :failed, is_locked: true } }
  for at in 0..40 by 4 { ties[at].is_pinned = ties[at].is_replaceable() }
  ties
}

test "the screen, the printout and the spreadsheet name the same unmet limits, marks and drops" {
  set_time_limit(120s)
  seed = each(1..=6)
  tab = open_track(drawn_track(seed))
  set_field(tab, "Ties in a bundle", "{seed}")
  set_field(tab, "Straight: most failed in a row", "{seed % 3}")
  set_field(tab, "Curve: least sound in a stretch", "{seed + 2}")
  if seed > 2 { tab.click("Use spares on failed ties") }
  if seed % 2 == 0 { tab.click("After the work") }

  shown = on_screen(tab)
  expect not shown.unmet.is_empty() and not shown.bundles.is_empty()
  expect on_paper(tab) == shown
  expect in_spreadsheet(tab) == shown
}

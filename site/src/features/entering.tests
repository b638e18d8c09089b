// How far a survey is entered, and what the page says until that's all the way.
import random
import test_tabs { BrowserTab, css, open_tab }
import ../pages {
  choose_brush, drawn, open_file, open_sound_track, open_track, paint, point_at_tie, save_survey,
  set_field, spreadsheet_rows, start_survey,
}
import ../rules/sketch { sketch }

with test_tabs

fn open_new_survey(length: Int) -> BrowserTab {
  tab = open_track(sketch("......"))
  start_survey(tab, length)
  tab
}

test "a mile with nothing painted isn't called clear" {
  tab = open_new_survey(3250)
  tab.click("Breaches")
  for is_printing in [false, true] {
    tab.set_printing(is_printing)
    expect not tab.screen().contains("the list clears every limit")
    expect not tab.screen().contains("The whole track is within your limits.")
    expect tab.is_visible("Ties 1–3250 aren't entered yet, and are counted as sound.")
  }

  tab.set_printing(false)
  expect spreadsheet_rows(tab) == ["Not entered,1,3250,0,,,,,Counted as sound"]
}

data Progress { entered: Int, length: Int }

// What's said of a sound track's limits, and of its ties that aren't entered.
fn said(tab: BrowserTab, within: Str = "main") -> List<Text> {
  phrases = ["every limit", "within your limits", "entered yet"]
  tab.texts(css("{within} :is(p, dd)")).filter(text => phrases.any(it => text.contains(it)))
}

// The track is sound, so it's to be called clear just when all of it is entered.
fn expect_account_of(tab: BrowserTab, now: Progress) {
  (first, last) = (now.entered + 1, now.length)
  notice = match last - now.entered {
    0 => "the list clears every limit"
    1 => "Tie {last} isn't entered yet, and is counted as sound."
    else => "Ties {first}–{last} aren't entered yet, and are counted as sound."
  }

  is_whole = now.entered == last
  tab.click("Breaches")
  expect said(tab)
    == if is_whole { [notice, "The whole track is within your limits."] } else { [notice] }
  tab.set_printing(true)
  expect said(tab, within: ".printout") == [notice]
  tab.set_printing(false)
  expect spreadsheet_rows(tab).join("\n")
    == if is_whole {
      ""
    } else {
      "Not entered,{first},{last},{2 * now.entered},,,,,Counted as sound"
    }

  tab.click("Track")
}

test "after any edit, the screen, the printout and the spreadsheet name the ties that remain" {
  set_time_limit(120s)
  var rng = random.new(each(1..=4)), now = Progress { entered: 0, length: 8 }
  var done = List<Progress>(), undone = List<Progress>()
  tab = open_new_survey(now.length)
  tab.reload()
  var steps = [
    "sound", "sound", "curve", "length", "length", "rest", "undo", "undo", "redo", "reload",
  ]
  rng.shuffle(edit steps)
  for step in steps {
    (from, to, before) = (1 + rng.below(now.length), 1 + rng.below(now.length), now)
    match step {
      "sound" => {
        paint(tab, "Sound", from, to)
        now.entered = max(now.entered, max(from, to))
      }
      "curve" => paint(tab, "Curve", from, to)
      "length" => {
        length = 6 + rng.below(5)
        set_field(tab, "Number of ties", "{length}")
        now = Progress { entered: min(now.entered, length), length }
      }
      "rest" => if now.entered < now.length {
        tab.click("The rest are sound")
        now.entered = now.length
      }
      "undo" => if done.pop() is some(earlier) {
        tab.click("Undo")
        undone.push(replace(edit now, earlier))
      }
      "redo" => if undone.pop() is some(later) {
        tab.click("Redo")
        done.push(replace(edit now, later))
      }
      else => {
        tab.reload()
        (done, undone) = ([], [])
      }
    }

    if step == "curve" or (step is "sound" | "length" | "rest" and now != before) {
      done.push(before)
      undone.clear()
    }

    expect_account_of(tab, now)
  }
}

test "the track stays under the pointer while a stroke enters its last tie" {
  tab = open_new_survey(20)
  before = tab.bounding_box(css(".rows"))
  point_at_tie(tab, 20)
  tab.pointer_down()
  expect tab.bounding_box(css(".rows")) == before
  expect not tab.is_visible("the list clears every limit")
  tab.pointer_up()
  expect said(tab) == ["the list clears every limit"]
}

// The ties that the notice names, or nothing if there's no notice.
fn remaining(tab: BrowserTab) -> Text {
  tab.texts(css("main .notice p")).map(text => "{text.words().list()[1]}").join("")
}

fn open_half_typed() -> BrowserTab {
  tab = open_new_survey(20)
  for key in "sssfffssss".chars { tab.press("{key}") }
  tab
}

test "typing enters ties, and how far is kept through undo, other brushes, a reload and a file" {
  set_time_limit(120s)
  tab = open_half_typed()
  expect spreadsheet_rows(tab) == [
    "Not entered,11,20,20,,,,,Counted as sound",
    `Drop,6,,10,,,,1,"1 to use, 15 spare"`,
    "Replace,6,,10,Failed,Straight,Failed in a row,1,",
  ]
  tab.click("Undo")
  expect remaining(tab) == "10–20"
  tab.click("Redo")
  expect remaining(tab) == "11–20"
  for key in ["j", "l", "c"] { tab.press(key) }
  paint(tab, "Curve", 15, 18)
  paint(tab, "Joint", 19, 19)
  paint(tab, "Locked", 20, 19)
  paint(tab, "Worn", 2, 2)
  expect remaining(tab) == "11–20"
  tab.reload()
  expect remaining(tab) == "11–20"

  file = save_survey(tab)
  tab.click("The rest are sound")
  open_file(tab, file.text())
  expect remaining(tab) == "11–20"
}

test "the rest are sound in one step, and ties that are added aren't entered" {
  set_time_limit(120s)
  tab = open_half_typed()
  tab.click("The rest are sound")
  expect remaining(tab) == "" and not tab.is_visible("The rest are sound")
  expect tab.is_visible("the list clears every limit") and drawn(tab, "picked") == [6]

  // The keys are still heard, though the button that had the focus has gone.
  tab.press("ctrl+z")
  expect remaining(tab) == "11–20" and not tab.is_visible("the list clears every limit")
  tab.press("ctrl+shift+z")
  set_field(tab, "Number of ties", "21")
  expect tab.is_visible("Tie 21 isn't entered yet, and is counted as sound.")
  set_field(tab, "Number of ties", "15")
  expect remaining(tab) == ""
  set_field(tab, "Number of ties", "18")
  expect remaining(tab) == "16–18"
}

test "a stroke enters up to its furthest tie, unless it's canceled" {
  tab = open_new_survey(20)
  tab.reload()
  paint(tab, "Sound", 15, 12)
  expect remaining(tab) == "16–20" and tab.is_enabled("Undo")
  choose_brush(tab, "Failed")
  point_at_tie(tab, 17)
  tab.pointer_down()
  point_at_tie(tab, 19)
  tab.press("escape")
  tab.pointer_up()
  expect remaining(tab) == "16–20"
  paint(tab, "Worn", 20, 20)
  expect remaining(tab) == ""
}

test "two tabs agree on how far the survey is entered" {
  first = open_new_survey(20)
  second = open_tab("/")
  second.resize(1280, 900)
  paint(first, "Sound", 9, 9)
  paint(second, "Worn", 3, 3)
  expect remaining(first) == "10–20" and remaining(second) == "10–20"
  second.click("The rest are sound")
  expect remaining(first) == "" and first.is_disabled("Undo")
}

// This is as the page wrote it before it kept track of what's entered.
const older_survey = `{"name":"Mill lead","ties":[{},{"condition":"worn"},{},{}],"spacing":19.5}`

test "the sample and older surveys are fully entered, even in place of one that isn't" {
  set_time_limit(120s)
  tab = open_new_survey(20)
  source = each("file", "browser", "sample")
  match source {
    "file" => open_file(tab, older_survey)
    "browser" => {
      tab.store(:unsent, "survey", older_survey)
      tab.reload()
    }
    else => {
      tab.click("New survey")
      tab.click("Load the sample")
    }
  }

  expect tab.value("Number of ties") == if source == "sample" { "3250" } else { "4" }
  expect remaining(tab) == ""
}

test "the notice is printed above the figures, without its button" {
  tab = open_half_typed()
  tab.set_printing(true)
  expect not tab.is_visible("The rest are sound")
  expect tab.bounding_box(css(".printout .notice")).y
    < tab.bounding_box(css(".printout .summary")).y
}

test "ties that aren't entered come before what can't be met, and don't hide it" {
  tab = open_track(sketch("...FFFF...", locks: "   LLLL"))
  set_field(tab, "Number of ties", "11")
  expect tab.is_visible("left after the work") and remaining(tab) == "11"
  expect spreadsheet_rows(tab) == [
    "Not entered,11,11,20,,,,,Counted as sound",
    `Can't be met,4,7,6,,,,,"4 failed in a row, limit 2. Only replacing locked ties would clear it."`,
  ]
}

test "with no tie entered, no breach has been found so far, and nothing is to be marked" {
  tab = open_sound_track(30, is_entered: false)
  tab.click("Breaches")
  expect tab.texts(css("main .found-list p"))
    == ["No breach has been found so far, but there are ties still to enter."]
  tab.set_printing(true)
  expect tab.texts(css(".printout .notice p"))
    == ["Ties 1–30 aren't entered yet, and are counted as sound."]
  expect tab.is_visible("Nothing is to be marked.")
}

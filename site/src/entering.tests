// How far a survey is entered, and what the page says until that's all the way.
import random
import test_tabs { BrowserTab, css }
import ./pages { enter, open_track, paint, spreadsheet_rows }
import ./rules/sketch { sketch }

with test_tabs

fn start_survey(tab: BrowserTab, length: Int) {
  tab.click("New survey")
  tab.type("Ties walked", "{length}")
  tab.click("Start")
}

fn open_new_survey(length: Int) -> BrowserTab {
  tab = open_track(sketch("......"))
  start_survey(tab, length)
  tab
}

test "a mile with nothing painted isn't called clear" {
  tab = open_new_survey(3250)
  tab.click("Breaches")
  for is_printing in [false, true] {
    tab.set_printing(is_printing)
    expect not tab.screen().contains("the list clears every limit")
    expect not tab.screen().contains("The whole track is within your limits.")
    expect tab.is_visible("Ties 1–3250 aren't entered yet, and are counted as sound.")
  }

  tab.set_printing(false)
  expect spreadsheet_rows(tab) == ["Not entered,1,3250,0,,,,,Counted as sound"]
}

data Progress { entered: Int, length: Int }

// What's said of a sound track's limits, and of its ties that aren't entered.
fn said(tab: BrowserTab, within: Str = "main") -> List<Text> {
  phrases = ["every limit", "within your limits", "entered yet"]
  tab.texts(css("{within} :is(p, dd)")).filter(text => phrases.any(it => text.contains(it)))
}

// The track is sound, so it's to be called clear just when all of it is entered.
fn expect_account_of(tab: BrowserTab, now: Progress) {
  (first, last) = (now.entered + 1, now.length)
  notice = match last - now.entered {
    0 => "the list clears every limit"
    1 => "Tie {last} isn't entered yet, and is counted as sound."
    else => "Ties {first}–{last} aren't entered yet, and are counted as sound."
  }

  is_whole = now.entered == last
  tab.click("Breaches")
  expect said(tab)
    == if is_whole { [notice, "The whole track is within your limits."] } else { [notice] }
  tab.set_printing(true)
  expect said(tab, within: ".printout") == [notice]
  tab.set_printing(false)
  expect spreadsheet_rows(tab).join("\n")
    == if is_whole {
      ""
    } else {
      "Not entered,{first},{last},{2 * now.entered},,,,,Counted as sound"
    }

  tab.click("Track")
}

test "after any edit, the screen, the printout and the spreadsheet name the ties that remain" {
  set_time_limit(120s)
  var rng = random.new(each(1..=4)), now = Progress { entered: 0, length: 8 }
  var done = List<Progress>(), undone = List<Progress>()
  tab = open_new_survey(now.length)
  tab.reload()
  var steps = [
    "sound", "sound", "curve", "length", "length", "rest", "undo", "undo", "redo", "reload",
  ]
  rng.shuffle(edit steps)
  for step in steps {
    (from, to, before) = (1 + rng.below(now.length), 1 + rng.below(now.length), now)
    match step {
      "sound" => {
        paint(tab, "Sound", from, to)
        now.entered = max(now.entered, max(from, to))
      }
      "curve" => paint(tab, "Curve", from, to)
      "length" => {
        length = 6 + rng.below(5)
        enter(tab, "Number of ties", "{length}")
        now = Progress { entered: min(now.entered, length), length }
      }
      "rest" => if now.entered < now.length {
        tab.click("The rest are sound")
        now.entered = now.length
      }
      "undo" => if done.pop() is some(earlier) {
        tab.click("Undo")
        undone.push(replace(edit now, earlier))
      }
      "redo" => if undone.pop() is some(later) {
        tab.click("Redo")
        done.push(replace(edit now, later))
      }
      else => {
        tab.reload()
        (done, undone) = ([], [])
      }
    }

    if step == "curve" or (step is "sound" | "length" | "rest" and now != before) {
      done.push(before)
      undone.clear()
    }

    expect_account_of(tab, now)
  }
}

test "the track stays under the pointer while a stroke enters its last tie" {
  tab = open_new_survey(20)
  before = tab.bounding_box(css(".rows"))
  pages.point_at_tie(tab, 20)
  tab.pointer_down()
  expect tab.bounding_box(css(".rows")) == before
  expect not tab.is_visible("the list clears every limit")
  tab.pointer_up()
  expect said(tab) == ["the list clears every limit"]
}

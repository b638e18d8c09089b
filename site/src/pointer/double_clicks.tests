// The second half of a double click, which may land on something that the first half brought.
import json
import test_tabs { BrowserTab, css }
import ../pages {
  choose_brush, choose_file, click_at, click_tie, drawn, figures, middle_of, open_sample,
  open_track, point_at_tie, saved_survey, set_field, ties_under,
}
import ../rules/sketch { sketch }
import ../rules/survey { Survey }

with test_tabs

test "a double click on a breach's link, or on Start, paints nothing" {
  tab = open_sample()
  tab.click("Breaches")
  tab.double_click(css("main li:has(.for-row-breach) button", text: "Ties 121–124"))
  expect tab.count(css(".tie.worn[data-tie='155']")) == 1 and figures(tab) == "52 175 13 1"
  expect ties_under(tab, ".cursor") == (121, 121)

  tab.click("New survey")
  tab.double_click("Start")
  survey = saved_survey(tab)
  expect survey.ties == sketch(".".repeat(3250)) and survey.entered() == 0
}

test "quick clicks that begin on the track all paint" {
  tab = open_track(sketch(".".repeat(300)))
  for number in [20, 21] { click_tie(tab, number) }
  point_at_tie(tab, 30)
  tab.double_click(css(".rows"))
  expect drawn(tab, "failed") == [20, 21, 30]

  // The first half puts a joint on, and the second takes it off.
  choose_brush(tab, "Joint")
  point_at_tie(tab, 40)
  tab.double_click(css(".rows"))
  expect drawn(tab, "joint") == []
  tab.click("Undo")
  expect drawn(tab, "joint") == [40]
}

// Each of these is drawn over the track, or in its place.
type Control =
  | breach_link
  | mark_link
  | drop_link
  | start
  | cancel
  | load_sample
  | replace_it
  | close_help
  | dismiss

// Brings a control into view, and returns its target.
fn bring_up(tab: BrowserTab, control: Control) -> Text {
  match control {
    :breach_link => tab.click("Breaches")
    :mark_link => tab.click("Marking list")
    :drop_link => tab.click("Bundles")
    :start | :cancel | :load_sample => tab.click("New survey")
    :replace_it => choose_file(tab, json.encode(Survey { name: "", ties: bad_track }))
    :close_help => tab.click("All keys")
    :dismiss => for field in ["Ties in a bundle", "Ties in a stretch"] {
      set_field(tab, field, "0")
    }
  }

  match control {
    :breach_link => css("main .found-list li:nth-child(4) button")
    :mark_link | :drop_link => "Show tie {if control == :mark_link { 153 } else { 203 }}"
    :start => "Start"
    :cancel => "Cancel"
    :load_sample => "Load the sample"
    :replace_it => "Replace it"
    :close_help => "Close"
    :dismiss => css("#notices p:first-child button")
  }
}

const bad_track = sketch(("FFF" + ".".repeat(47)).repeat(12))

test "no double click that begins off the track paints, and a later click does" {
  set_time_limit(120s)
  control = each(Control.all)
  tab = open_track(bad_track)
  set_field(tab, "Longest carry, feet", "0")
  tab.reload()
  before = saved_survey(tab)
  choose_brush(tab, "Locked")
  target = bring_up(tab, control)
  (x, y) = middle_of(tab, target)
  tab.double_click(target)
  locked = saved_survey(tab).ties.count(tie => tie.is_locked)
  if control is :start | :load_sample | :replace_it { tab.click("Undo") }
  expect saved_survey(tab) == before and tab.is_disabled("Undo")
  if tab.is_enabled("Redo") { tab.click("Redo") }

  click_at(tab, x, y)
  expect saved_survey(tab).ties.count(tie => tie.is_locked) == locked + 1
}

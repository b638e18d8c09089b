// Undo and Redo from inside a setting's field.
import json
import random
import test_tabs { BrowserTab, css }
import ./pages { figures, open_sample, open_track, saved_survey, set_field }
import ./rules/sample { sample_survey }
import ./rules/sketch { sketch }
import ./rules/survey { Survey }

with test_tabs

test "Ctrl+Z in Number of ties brings back the ties that were cut off" {
  tab = open_sample()
  set_field(tab, "Number of ties", "325")
  tab.press("ctrl+z")
  expect tab.value("Number of ties") == "3250" and tab.is_visible("in 3,250 ties")
  expect figures(tab) == "52 175 13 1" and tab.count(css(".notice")) == 0
  tab.press("ctrl+shift+z")
  expect tab.value("Number of ties") == "325" and tab.is_visible("in 325 ties")
  tab.press("ctrl+z")
  tab.click("Breaches")
  tab.reload()
  expect saved_survey(tab) == sample_survey()
}

test "Ctrl+Z in Ties in a bundle brings back the bundles" {
  tab = open_sample()
  set_field(tab, "Ties in a bundle", "25")
  expect figures(tab) == "52 175 10 1"
  tab.press("ctrl+z")
  expect tab.value("Ties in a bundle") == "16" and figures(tab) == "52 175 13 1"
}

// Each field's label, and what it should show for a survey.
fn settings_of(survey: Survey) -> List<(Text, Text)> {
  limits = survey.limits
  [
    ("Survey name", survey.name),
    ("Straight: most failed in a row", "{limits.straight.failed_in_row}"),
    ("Straight: least sound in a stretch", "{limits.straight.sound_in_stretch}"),
    ("Straight: least sound at a joint", "{limits.straight.sound_at_joint}"),
    ("Curve: most failed in a row", "{limits.curve.failed_in_row}"),
    ("Curve: least sound in a stretch", "{limits.curve.sound_in_stretch}"),
    ("Curve: least sound at a joint", "{limits.curve.sound_at_joint}"),
    ("Ties in a stretch", "{limits.stretch}"),
    ("Ties each side of a joint", "{limits.joint_reach}"),
    ("Ties in a bundle", "{survey.bundle_size}"),
    ("Longest carry, feet", "{survey.longest_carry}"),
    ("Number of ties", "{survey.ties.size}"),
    ("Tie spacing, inches", "{survey.spacing}"),
  ]
}

fn expect_survey(tab: BrowserTab, survey: Survey) {
  expect saved_survey(tab) == survey
  for (field, text) in settings_of(survey) { expect tab.value(field) == text }
}

type Step = count | retype | take_back | refuse | undo_key | redo_key | undo_button | redo_button

test "whatever is typed and undone in a field, each setting shows what the survey has" {
  set_time_limit(120s)
  index = each(0..13)
  tab = open_track(sketch("F".repeat(60)))
  var now = saved_survey(tab), done = List<Survey>(), undone = List<Survey>()
  field = copy settings_of(now)[index].0
  var steps = Step.all.map(step => step)
  var rng = random.new(index)
  rng.shuffle(edit steps)
  for turn, step in [Step.count, :count, :undo_key] + steps {
    fresh = if field == "Tie spacing, inches" { "{30 + turn}.25" } else { "{30 + turn}" }
    shown = tab.value(field)
    match step {
      :count => {
        set_field(tab, field, fresh)
        done.push(replace(edit now, saved_survey(tab)))
        undone.clear()
        expect tab.value(field) == fresh
      }
      :retype => set_field(tab, field, shown)
      :take_back => {
        tab.type(field, if index % 2 == 0 { fresh } else { shown })
        for key in ["ctrl+shift+z", "ctrl+z"] { tab.press(key) }
      }
      :refuse => if field != "Survey name" {
        set_field(tab, field, "1.125")
        tab.press("ctrl+z")
      }
      :undo_key => tab.press_in(field, "ctrl+z")
      :redo_key => tab.press_in(field, "ctrl+shift+z")
      :undo_button => if not done.is_empty() { tab.click("Undo") }
      :redo_button => if not undone.is_empty() { tab.click("Redo") }
    }

    if step is :undo_key | :undo_button and done.pop() is some(earlier) {
      undone.push(replace(edit now, earlier))
    }

    if step is :redo_key | :redo_button and undone.pop() is some(later) {
      done.push(replace(edit now, later))
    }

    expect_survey(tab, now)
  }

  tab.click("Breaches")
  expect_survey(tab, now)
}

test "Ctrl+Z in a field that isn't a setting takes back its own typing, and no setting's" {
  tab = open_track(sketch("F".repeat(60)))
  set_field(tab, "Number of ties", "30")
  shortened = saved_survey(tab)
  (button, field) =
    each(("Marking list", css("main input[type=search]")), ("New survey", "Line and mileposts"))
  tab.click(button)
  tab.type(field, "7")
  for _ in 0..3 { tab.press("ctrl+z") }
  expect tab.value(field) == ""
  tab.press("escape")
  expect_survey(tab, shortened)
}

test "typing that's taken back leaves the field with what another tab has saved since" {
  tab = open_track(sketch("......"))
  tab.type("Ties in a bundle", "30")
  tab.store(:unsent, "survey", json.encode(Survey { ..saved_survey(tab), bundle_size: 9 }))
  tab.press("ctrl+z")
  expect tab.value("Ties in a bundle") == "9"
}

test "a number's field takes both ends of its range, refuses what's beyond, and steps no further" {
  set_time_limit(120s)
  tab = open_track(sketch("........"))
  for (field, low, high) in [
    ("Curve: most failed in a row", 0, 200),
    ("Ties in a stretch", 1, 200),
    ("Ties each side of a joint", 0, 200),
    ("Ties in a bundle", 1, 200),
    ("Longest carry, feet", 0, 5280),
    ("Tie spacing, inches", 10, 60),
  ] {
    for (end, beyond, arrow) in [(low, low - 1, "down"), (high, high + 1, "up")] {
      set_field(tab, field, "{end}")
      at_end = saved_survey(tab)
      tab.press(arrow)
      expect tab.value(field).to_float() == F64(end)
      set_field(tab, field, "{beyond}")
      tab.press("tab")
      expect tab.value(field).to_float() == F64(end) and saved_survey(tab) == at_end
    }
  }
}

// The survey that's open, what follows from it, and every way to change it.
import router
import storage
import extra/undo { History }
import ./pointer/clicks
import ./refusals
import ./rules/brushes { Brush, Stroke }
import ./rules/report { report_for }
import ./rules/sample { sample_survey }
import ./rules/survey { Survey }
import ./rules/track { runs_of }
import ./rules/verdict { notice_for, verdict_on }

// Undo brings back the cursor too, so that typing goes on from the right tie.
data Work { survey: Survey, place: Size }

// Of the browser's areas, only `:unsent` outlasts a crash. Until something is saved there, the page
// opens on what an earlier version of it saved.
live saved_earlier = storage.slot("survey", sample_survey())

live saved =
  storage.slot("survey", @saved_earlier.value, area: :unsent, on.outside_change: forget_edits())

var history = History<Work>.new(max_steps: 200)
var place: Size = 0

// What the page is drawn from.
data Drawn { survey: Survey, is_unreadable: Bool, is_unsaved: Bool }

live up_to_date = Drawn {
  survey: @saved.value,
  is_unreadable: @saved.is_unreadable or (@saved.found is none and @saved_earlier.is_unreadable),
  is_unsaved: @saved.has_failed,
}

// A press that leaves a field makes its typing count. Until that press has acted or is over, the
// page is drawn as it was, or what was pressed would move away. This has the number of the press.
var held: (Int, Drawn)? = none

live shown = if @held is some((press, held)) and press == clicks.under_way {
  held
} else {
  @up_to_date
}

// The settings' own fields show this, which is never held back.
pub live counted = @saved.value

// A stroke is shown while it's being drawn, and saved as one step when it ends.
pub var stroke: Stroke? = none

pub live survey = if @stroke is some(stroke) {
  @shown.survey.painted(stroke)
} else {
  @shown.survey
}

pub live report = report_for(@survey)
pub live extra_count = @report.list.count(at => @report.is_extra(at))
pub live curves = runs_of(@survey.ties, tie => tie.is_curve)

// These count a stroke's ties as entered only once it ends. If the notice went sooner, the track
// would move up under the pointer.
pub live notice = notice_for(@shown.survey)
pub live verdict_as_found = verdict_on(@shown.survey, @report.findings)
pub live verdict_after_work = verdict_on(@shown.survey, @report.unmet)

pub live is_unreadable = @shown.is_unreadable
pub live is_unsaved = @shown.is_unsaved
pub live can_undo = @history.can_undo()
pub live can_redo = @history.can_redo()

// The tie that the keys act on. It stays on the track even if that gets shorter.
pub live cursor: Size = min(@place, @survey.ties.size - 1)

// Once the last tie has been typed, the cursor is still drawn on it, but has stepped off the track.
pub live is_past_end = @place == @survey.ties.size

task guard_unsaved_work {
  run while @is_unsaved

  await router.ask_before_leaving("This survey isn't saved in the browser. Leave anyway?")
}

// Saves a change as a step that can be undone, unless it leaves the survey and the cursor alone.
fn take_step(make_change: fn(edit Work)) {
  @stroke = none
  var changed = latest()
  @history.change(edit changed, make_change)
  keep(changed)
}

pub fn change(make_change: fn(edit Survey)) { take_step(it => make_change(edit it.survey)) }

// This is for a change that's typed, which may come as a press begins.
pub fn hold_still(make_change: fn()) {
  before = @shown
  make_change()
  if clicks.under_way is some(press) { @held = (press, before) }
}

pub fn put_cursor(at: Int) { @place = at.clamp(0, @survey.ties.size - 1) }

pub fn move_cursor(ties: Int) {
  if not @is_past_end { return put_cursor(@cursor + ties) }
  if ties < 0 { put_cursor(@place + ties) }
}

// The cursor steps on, except at a joint, since that tie's condition comes next.
pub fn paint_at_cursor(brush: Brush) {
  at = @cursor
  take_step(it => {
    paint(edit it.survey, Stroke { brush, began: at, ended: at })
    if brush != :joint { it.place = at + 1 }
  })
}

pub fn begin_stroke(drawn: Stroke) { @stroke = drawn }

pub fn extend_stroke(to: Size) {
  if @stroke is some(stroke) and stroke.ended != to { @stroke = Stroke { ..stroke, ended: to } }
}

pub fn finish_stroke() {
  drawn = @stroke else return
  change(it => paint(edit it, drawn))
}

fn paint(edit changed: Survey, drawn: Stroke) {
  painted = changed.painted(drawn)
  if drawn.brush == :pin and painted == changed {
    refusals.explain(:nothing_to_pin, "Only a worn or failed tie that isn't locked can be pinned.")
  }

  changed = painted
}

pub fn cancel_stroke() { @stroke = none }

// In the middle of a stroke, it's that stroke that's taken back.
pub fn undo() {
  if @stroke is not none { return cancel_stroke() }
  var earlier = latest()
  if @history.undo(edit earlier) { keep(earlier) }
}

pub fn redo() {
  @stroke = none
  var later = latest()
  if @history.redo(edit later) { keep(later) }
}

// This tab may not have heard of another's save yet, and mustn't write over it.
fn latest() -> Work {
  @saved.read_again()
  Work { survey: @saved.value, place: @place }
}

fn keep(work: Work) {
  @held = none
  @saved.set(work.survey)
  @place = work.place
}

// Once another tab has changed the survey, an Undo here would erase its work.
fn forget_edits() {
  @stroke = none
  @history.clear()
}

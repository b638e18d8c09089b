// Every way to change the survey. Each change is saved at once, and is one step to undo.
import extra/undo { History }
import ./cursor
import ./hold
import ./refusals
import ./rules/brushes { Brush, Stroke }
import ./rules/survey { Survey }
import ./saved
import ./stroke

// Undo brings back the cursor too, so that typing goes on from the right tie.
data Work { survey: Survey, place: Size }

var history = History<Work>.new(max_steps: 200)

pub live can_undo = @history.can_undo()
pub live can_redo = @history.can_redo()

pub fn change(make_change: fn(edit Survey)) { take_step(it => make_change(edit it.survey)) }

// The cursor steps on, except at a joint, since that tie's condition comes next.
pub fn paint_at_cursor(brush: Brush) {
  at = cursor.at
  take_step(it => {
    paint(edit it.survey, Stroke { brush, began: at, ended: at })
    if brush != :joint { it.place = at + 1 }
  })
}

pub fn finish_stroke() {
  drawn = stroke.in_progress else return
  change(it => paint(edit it, drawn))
}

// In the middle of a stroke, it's that stroke that's taken back.
pub fn undo() {
  if stroke.in_progress is not none { return stroke.cancel() }
  var earlier = latest()
  if @history.undo(edit earlier) { keep(earlier) }
}

pub fn redo() {
  stroke.cancel()
  var later = latest()
  if @history.redo(edit later) { keep(later) }
}

// Once another tab has changed the survey, an Undo here would erase its work.
pub fn forget() {
  stroke.cancel()
  @history.clear()
}

fn paint(edit changed: Survey, drawn: Stroke) {
  painted = changed.painted(drawn)
  if drawn.brush == :pin and painted == changed {
    refusals.explain(:nothing_to_pin, "Only a worn or failed tie that isn't locked can be pinned.")
  }

  changed = painted
}

// A change that leaves the survey and the cursor alone isn't a step.
fn take_step(make_change: fn(edit Work)) {
  stroke.cancel()
  var changed = latest()
  @history.change(edit changed, make_change)
  keep(changed)
}

fn latest() -> Work { Work { survey: saved.read_again(), place: cursor.place } }

// A press that has made an edit has acted, so the page needn't be held for it any longer.
fn keep(work: Work) {
  hold.release()
  saved.write(work.survey)
  cursor.follow_edit(work.place)
}

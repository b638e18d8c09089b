// Holds the page still for a press. A press that leaves a field makes its typing count, and that
// can add a notice or a row of a list. So until the press has acted or is over, the page is drawn
// as it was, or what was pressed would move away.
import ./pointer/clicks
import ./rules/survey { Survey }
import ./saved

// All that typing can change.
pub data Snapshot { survey: Survey, is_unreadable: Bool, is_unsaved: Bool }

// This has the number of the press that it's held for.
var held: (Int, Snapshot)? = none

// What the page is drawn from, which is what's saved unless it's being held.
pub live snapshot = if @held is some((press, held)) and press == clicks.under_way {
  held
} else {
  Snapshot {
    survey: saved.survey,
    is_unreadable: saved.is_unreadable,
    is_unsaved: saved.has_failed,
  }
}

// Makes a change that won't be drawn during the press that's under way, if there is one.
pub fn conceal(make_change: fn()) {
  before = @snapshot
  make_change()
  if clicks.under_way is some(press) { @held = (press, before) }
}

// Lets the page catch up with what's saved.
pub fn release() { @held = none }

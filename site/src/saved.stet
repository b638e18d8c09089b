// The survey as the browser keeps it, which every tab shares.
import storage
import ./edits
import ./rules/sample { sample_survey }
import ./rules/survey { Survey }

// Of the browser's areas, only `:unsent` outlasts a crash. Until something is saved there, the page
// opens on what an earlier version of it saved.
live older_slot = storage.slot("survey", sample_survey())

live slot =
  storage.slot("survey", @older_slot.value, area: :unsent, on.outside_change: edits.forget())

// Only the settings' fields are drawn from this. Every other view reads desk.stet.
pub live survey = @slot.value

pub live is_unreadable = @slot.is_unreadable or (@slot.found is none and @older_slot.is_unreadable)
pub live has_failed = @slot.has_failed

// This tab may not have heard of another's save yet, and mustn't write over it.
pub fn read_again() -> Survey {
  @slot.read_again()
  @slot.value
}

pub fn write(changed: Survey) { @slot.set(changed) }

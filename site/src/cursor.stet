// Where the next letter will land.
import ./desk

// This may be past the end of the track. It's what Undo brings back.
pub var place: Size = 0

// The tie that the keys act on. It stays on the track even if that gets shorter.
pub live at: Size = min(@place, desk.survey.ties.size - 1)

// Once the last tie has been typed, the cursor is still drawn on it, but has stepped off the track.
pub live is_past_end = @place == desk.survey.ties.size

pub fn put(tie: Int) { @place = tie.clamp(0, desk.survey.ties.size - 1) }

pub fn move_by(ties: Int) {
  if not @is_past_end { return put(@at + ties) }
  if ties < 0 { put(@place + ties) }
}

// An edit may leave it past the end, which `put` never does.
pub fn follow_edit(place: Size) { @place = place }

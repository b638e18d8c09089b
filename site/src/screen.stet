// What the inspector is looking at and holding. None of this is saved.
import ./desk
import ./rules/brushes { Brush }

pub var brush = Brush.failed

var wanted_cursor: Size = 0

// The tie that the keys act on. It stays on the track even if that gets shorter.
pub live cursor: Size = min(@wanted_cursor, desk.survey.ties.size - 1)

pub fn choose_brush(chosen: Brush) { @brush = chosen }

pub fn put_cursor(at: Int) { @wanted_cursor = at.clamp(0, desk.survey.ties.size - 1) }

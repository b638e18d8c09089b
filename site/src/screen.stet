// What the inspector is looking at and holding. None of this is saved.
import ./desk
import ./rules/brushes { Brush }

pub table Tab | label: Str {
  track       | "Track"
  breaches    | "Breaches"
  marks       | "Marking list"
  drops       | "Bundles"
}

pub var tab = Tab.track
pub var brush = Brush.failed
pub var shows_after = false

// The strip keeps this up to date as it scrolls, and scrolls to it when it appears or at a jump.
pub var first_in_view: Size = 0
pub var jumps = 0

var wanted_cursor: Size = 0

// The tie that the keys act on. It stays on the track even if that gets shorter.
pub live cursor: Size = min(@wanted_cursor, desk.survey.ties.size - 1)

pub fn choose_brush(chosen: Brush) { @brush = chosen }

pub fn show_after(is_after: Bool) { @shows_after = is_after }

pub fn put_cursor(at: Int) { @wanted_cursor = at.clamp(0, desk.survey.ties.size - 1) }

pub fn choose_tab(chosen: Tab) {
  desk.cancel_stroke()
  @tab = chosen
}

pub fn note_scroll(first: Size) { @first_in_view = first }

pub fn show_tie(at: Int) {
  choose_tab(:track)
  put_cursor(at)
  @first_in_view = @cursor
  @jumps += 1
}

// What the inspector is looking at and holding. None of this is saved.
import widgets/toasts
import ./cursor
import ./desk
import ./edits
import ./rules/brushes { Brush }
import ./rules/rows { RowLength }
import ./rules/survey { Survey }
import ./stroke

pub table Tab | label: Str {
  track       | "Track"
  breaches    | "Breaches"
  marks       | "Marking list"
  drops       | "Bundles"
}

table row_length_for(window_width: Int) -> RowLength {
  0..=559     => 20
  560..=1199  => 40
  1200..=1699 => 50
  else        => 80
}

pub var tab = Tab.track
pub var shows_after = false
pub var row_length = row_length_for(Window.size().0)

// With no brush, a click only moves the cursor.
pub var brush: Brush? = :failed

// The strip keeps this up to date as it scrolls, and scrolls to it when it appears or at a jump.
pub var first_in_view: Size = 0
pub var jumps = 0

pub live highlights = if @shows_after { desk.report.unmet } else { desk.report.findings }

task follow_window {
  loop {
    await Window.wait_for(["resize"])
    @row_length = row_length_for(Window.size().0)
  }
}

pub fn choose_brush(chosen: Brush?) { @brush = chosen }

pub fn show_after(is_after: Bool) { @shows_after = is_after }

pub fn reveal_cursor() { Window.reveal_row("strip", "{cursor.at / @row_length}") }

pub fn move_cursor(ties: Int) {
  cursor.move_by(ties)
  reveal_cursor()
}

// The track stays where it's been scrolled to, unless the step moves the cursor.
pub fn follow_cursor(take_step: fn()) {
  before = cursor.at
  take_step()
  if cursor.at != before { reveal_cursor() }
}

pub fn choose_tab(chosen: Tab) {
  stroke.cancel()
  @tab = chosen
}

pub fn note_scroll(first: Size) { @first_in_view = first }

pub fn show_tie(at: Int) {
  choose_tab(:track)
  cursor.put(at)
  @first_in_view = cursor.at
  @jumps += 1
  Window.focus("strip")
}

pub fn start_on(survey: Survey) {
  edits.change(it => it = survey)
  @shows_after = false
  show_tie(0)
  toasts.show("The survey was replaced. You can undo that.")
}

// The stroke that's being drawn. It's shown as it goes, but isn't saved until it's finished, which
// is an edit.
import ./rules/brushes { Stroke }

pub var in_progress: Stroke? = none

pub fn begin(drawn: Stroke) { @in_progress = drawn }

pub fn extend(to: Size) {
  if @in_progress is some(drawn) and drawn.ended != to {
    @in_progress = Stroke { ..drawn, ended: to }
  }
}

pub fn cancel() { @in_progress = none }

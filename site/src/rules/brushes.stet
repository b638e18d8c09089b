// What a stroke of each brush does to the track.
import ./track { Tie }

pub table Brush | label: Str {
  sound         | "Sound"
  worn          | "Worn"
  failed        | "Failed"
  curve         | "Curve"
  joint         | "Joint"
  locked        | "Locked"
  pin           | "Pin"
}

// A stroke covers every tie between where it began and where it ended, in either direction, so
// however fast the pointer moves, no tie is skipped.
pub data Stroke { brush: Brush, began: Size, ended: Size }

// Joints don't come side by side, so that brush only touches the tie where it ends.
fn Stroke.covers(self, at: Int) -> Bool {
  claim result
    == (at == @ended or (@brush != :joint and (@began <= at < @ended or @ended < at <= @began)))

  if @brush == :joint { at == @ended } else { min(@began, @ended) <= at <= max(@began, @ended) }
}

// A curve, a lock or a pin is rubbed out by a stroke that begins on one.
pub fn Stroke.applied_to(self, ties: [Tie]) -> List<Tie> {
  claim result.size == ties.size
  claim every at in 0..ties.size { @covers(at) or result[at] == ties[at] }
  claim every at in 0..ties.size {
    if @began < ties.size and @covers(at) { @brush.has_painted(result[at], ties[at], ties[@began]) }
  }

  // No mark hides a bad tie, and no brush rubs out another's curve, joint or lock.
  claim every at, tie in ties {
    (@brush is :sound | :worn | :failed or result[at].condition == tie.condition)
      and (@brush == :curve or result[at].is_curve == tie.is_curve)
      and (@brush == :joint or result[at].has_joint == tie.has_joint)
      and (@brush == :locked or result[at].is_locked == tie.is_locked)
  }

  // No other brush makes a pin, and one is lost just when its tie becomes sound or locked.
  claim every at, tie in ties {
    @brush == :pin
      or result[at].is_pinned
        == (tie.is_pinned and result[at].condition != :sound and not result[at].is_locked)
  }

  first = ties.get(@began) else return ties
  List.filled_by(ties.size, at => if @covers(at) {
    @brush.painted(ties[at], first)
  } else {
    ties[at]
  })
}

// How many ties a stroke enters, from the start of a track. One that begins off it paints nothing.
pub fn Stroke.ties_entered(self, length: Size) -> Size {
  if @began >= length { return 0 }
  match @brush {
    :sound | :worn | :failed => min(max(@began, @ended) + 1, length)
    :curve | :joint | :locked | :pin => 0
  }
}

spec fn Brush.has_painted(self, tie: Tie, before: Tie, first: Tie) -> Bool {
  match self {
    :sound => tie.condition == :sound
    :worn => tie.condition == :worn
    :failed => tie.condition == :failed
    :curve => tie.is_curve != first.is_curve
    :joint => tie.has_joint != before.has_joint
    :locked => tie.is_locked != first.is_locked
    :pin =>
      tie.is_pinned == (not first.is_pinned and before.condition != :sound and not before.is_locked)
  }
}

fn Brush.painted(self, tie: Tie, first: Tie) -> Tie {
  match self {
    :sound => tie.made_sound()
    :worn => Tie { ..tie, condition: :worn }
    :failed => Tie { ..tie, condition: :failed }
    :curve => Tie { ..tie, is_curve: not first.is_curve }
    :joint => Tie { ..tie, has_joint: not tie.has_joint }
    :locked if first.is_locked => Tie { ..tie, is_locked: false }
    :locked => Tie { ..tie, is_locked: true, is_pinned: false }
    :pin => Tie { ..tie, is_pinned: not first.is_pinned and tie.is_replaceable() }
  }
}
